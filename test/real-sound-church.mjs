#!/usr/bin/env node
// Makes real-sound.mjs's checks on the church bus.
process.env.BUS = "church"
await import("./real-sound.mjs")
