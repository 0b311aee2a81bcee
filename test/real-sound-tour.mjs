#!/usr/bin/env node
// Makes real-sound.mjs's checks on the tour bus.
process.env.BUS = "tour"
await import("./real-sound.mjs")
