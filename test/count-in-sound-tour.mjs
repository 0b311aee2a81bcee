#!/usr/bin/env node
// Makes count-in-sound.mjs's checks on the tour bus.
process.env.BUS = "tour"
await import("./count-in-sound.mjs")
