#!/usr/bin/env node
// Answers the Screenshots port of camera.tests. A test can save a screenshot, but can't read one.
import { readFileSync, rmSync } from "node:fs"
import { createInterface } from "node:readline"
import { inflateSync } from "node:zlib"

function paeth(left, up, corner) {
  const toLeft = Math.abs(up - corner)
  const toUp = Math.abs(left - corner)
  const toCorner = Math.abs(left + up - 2 * corner)
  return toLeft <= toUp && toLeft <= toCorner ? left : toUp <= toCorner ? up : corner
}

const filters = [() => 0, left => left, (_, up) => up, (left, up) => (left + up) >> 1, paeth]

// Chromium writes just one kind of PNG: 8-bit red, green and blue, not interlaced.
function decode(png) {
  const [width, height] = [png.readUInt32BE(16), png.readUInt32BE(20)]
  if (png[24] !== 8 || png[25] !== 2 || png[28] !== 0) throw new Error("it's another kind of PNG")

  const chunks = []
  for (let at = 8; at < png.length; at += png.readUInt32BE(at) + 12) {
    if (png.toString("latin1", at + 4, at + 8) !== "IDAT") continue
    chunks.push(png.subarray(at + 8, at + 8 + png.readUInt32BE(at)))
  }

  const rows = inflateSync(Buffer.concat(chunks))
  const stride = 3 * width
  const pixels = Buffer.alloc(stride * height)
  for (let y = 0; y < height; y++) {
    const guess = filters[rows[y * (stride + 1)]]
    for (let x = 0, at = y * stride; x < stride; x++, at++) {
      const left = x < 3 ? 0 : pixels[at - 3]
      const up = y === 0 ? 0 : pixels[at - stride]
      const corner = x < 3 || y === 0 ? 0 : pixels[at - stride - 3]
      pixels[at] = rows[at + y + 1] + guess(left, up, corner)
    }
  }

  return { width, height, pixels }
}

// Shrinks a square of the screenshot to `size` by `size`. Each new pixel is the average of those
// that it covers, which evens out the small differences in how an edge is smoothed at each repaint.
function cut({ width, height, pixels }, square, size) {
  const [cos, sin] = [Math.cos(square.tilt), Math.sin(square.tilt)]
  const fineness = Math.ceil(square.side / size)
  const offset = step => ((step + 0.5) / (size * fineness) - 0.5) * square.side
  const sums = new Uint32Array(3 * size * size)
  for (let row = 0; row < size * fineness; row++) {
    for (let column = 0; column < size * fineness; column++) {
      const x = Math.floor(square.x + offset(column) * cos + offset(row) * sin)
      const y = Math.floor(square.y + offset(row) * cos - offset(column) * sin)
      if (x < 0 || x >= width || y < 0 || y >= height) throw new Error("a face is off the screen")

      const cell = Math.floor(row / fineness) * size + Math.floor(column / fineness)
      for (let part = 0; part < 3; part++) sums[3 * cell + part] += pixels[3 * (y * width + x) + part]
    }
  }

  return Buffer.from(sums.map(sum => sum / fineness ** 2)).toString("base64")
}

let namesGiven = 0

const operations = {
  new_name: () => `paint-${process.pid}-${namesGiven++}`,

  cut_out(name, squares, size) {
    const file = `tmp/screenshots/${name}.png`
    const screenshot = decode(readFileSync(file))
    rmSync(file)
    return squares.map(square => cut(screenshot, square, size))
  },
}

for await (const line of createInterface({ input: process.stdin })) {
  const call = JSON.parse(line)
  try {
    const ok = call.reset ? null : operations[call.op.split(".").pop()](...call.args)
    console.log(JSON.stringify({ ok }))
  } catch (error) {
    console.log(JSON.stringify({ stop: `${error}` }))
  }
}
