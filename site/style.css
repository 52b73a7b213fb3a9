@import "stet/look";

@palette { color: #d63c6e; gray: warm }

:root {
  --ink: #3a2a3c;
  --frosting: #ff9cc0;
}
