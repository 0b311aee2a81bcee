#!/usr/bin/env node
// Makes real-sound.mjs's checks on the tour bus, with the Loud band switch on.
process.env.BUS = "tour"
process.env.LOUD_BAND = "on"
await import("./real-sound.mjs")
