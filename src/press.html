<style>
@media not (prefers-reduced-motion: reduce) {
  .roller { animation: roll linear }
  .page { animation-name: fit; --lift: min(0px, 100vh - var(--full-view)) }
  .lift { animation: lift linear }
  .feed { animation: feed linear }
  .rewind { animation: rewind ease-in-out }
  .banner { animation-name: show }
  .opens { animation: open calc(2.8s * var(--share)) ease-in-out }
  .settles { animation: settle calc(2s * var(--share)) ease-in }
  /* The roller comes last, so on a long cloth the rest would start seconds ahead of it. */
  .page:not(:has(.roller)), .page:not(:has(.roller)) :is(.lift, .feed, .rewind, .opens, .settles) { animation-name: none }
}
@keyframes roll { from { transform: translateY(0) } to { transform: translateY(var(--bottom)) } }
@keyframes fit { from, to { min-height: min(100vh, var(--full-view)); max-height: 100vh } }
@keyframes lift { to { transform: translateY(var(--lift)) } }
@keyframes feed { from { transform: translateY(var(--lift)) } to { transform: translateY(calc(var(--lift) + var(--fed))) } }
@keyframes rewind { from, 75% { transform: translateY(calc(var(--lift) + var(--fed))) } }
@keyframes show { from, to { opacity: 1 } }
@keyframes open { from, 25% { transform: scale(0.25) rotate(-150deg) } }
@keyframes settle { from, 50% { transform: scale(0.6) } }
</style>
