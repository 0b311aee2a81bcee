#!/usr/bin/env node
// Makes real-sound.mjs's checks with the Loud band switch on.
process.env.LOUD_BAND = "on"
await import("./real-sound.mjs")
