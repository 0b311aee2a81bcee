#!/usr/bin/env node
// Makes count-in-sound.mjs's checks on the church bus.
process.env.BUS = "church"
await import("./count-in-sound.mjs")
