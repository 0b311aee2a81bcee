#!/usr/bin/env node
// Makes real-sound.mjs's checks with the Loud band switch on.
// It's a script of its own so that it runs beside the others, as studio.mjs explains.
process.env.LOUD_BAND = "on"
await import("./real-sound.mjs")
