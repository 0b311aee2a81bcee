#!/usr/bin/env node
// Makes real-sound.mjs's checks on the church bus, with the Loud band switch on.
process.env.BUS = "church"
process.env.LOUD_BAND = "on"
await import("./real-sound.mjs")
