/* --dusk goes from 0 in the afternoon to 1 at night. */
.sky { position: absolute; inset: 0; transition: opacity 4s }
.afternoon { background: linear-gradient(#2f7f9f, #8cc4c0 42%, #ffe7a8 72%) }
.sunset { background: linear-gradient(#453f80, #d9708a 42%, #ffb866 70%); opacity: calc(2 * var(--dusk)) }
.night { background: linear-gradient(#0b1233, #26265e 45%, #6a3f7c 78%); opacity: calc(2 * var(--dusk) - 1) }

.night i { position: absolute; width: 2px; height: 2px; border-radius: 50%; background: #fff4d6aa }
.night i:nth-child(5n) { width: 3px; height: 3px; background: var(--cream) }

.sun, .moon, .far, .near, .daylit { transition: 4s }
.sun { fill: #fff3c2; stroke: #fff3c240; stroke-width: 44; translate: calc(620px * var(--dusk)) calc(340px * var(--dusk) * var(--dusk)) }
.moon { fill: var(--cream); opacity: calc(3 * var(--dusk) - 2) }
.far { fill: color-mix(in oklab, #7fae9a, #2b2a58 calc(100% * var(--dusk))) }
.near { fill: color-mix(in oklab, #4b8567, #17243f calc(100% * var(--dusk))) }
.daylit { filter: brightness(calc(1 - 0.5 * var(--dusk))) }
