#!/usr/bin/env node
// Makes count-in-sound.mjs's checks on the tour bus.
// It's a script of its own so that it runs beside the others, as studio.mjs explains.
process.env.BUS = "tour"
await import("./count-in-sound.mjs")
