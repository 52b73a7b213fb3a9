stet 56 sha384:658c0ceddce032c2ec93ad0d6c2df790ca35b82e3f3ce2910de0543e517042ed50e513aa28f6096ac7d51be6bb79e9c1

// The sites that the page may load from or send to. It checks each address against this as it runs (stet doc NEEDS, Pages).
limits site
  may connect to self

  // A case's number gives away its thief, so the other screens can't invent a party from one. Only
  // the first screen shows the casebook, and a case under way can't be swapped for another.
  only site/src/play, site/src/screens/gallery may use site/src/rules/party.Party.new
  only site/src/screens/welcome may use site/src/screens/gallery.stet
  only site/src/screens/welcome, site/src/screens/ending may use site/src/play.start_case

  // A change that went round sketching.stet would leave a drag neither kept nor dropped.
  only site/src/sketching may use site/src/play.act, site/src/play.hand_in

ui site/
