# Notes

## Rules that must always hold
1. A damaged command, or one for another group, never turns my heater off.
2. Every pause ends by itself within my maximum, even if the wave disappears. No command extends it,
   whatever mix of rotas, orders, copies and damage arrives.
3. After a pause, or after going without heat for longer than my maximum, my heater gets its minimum
   heating time before any pause. A dead line, noise and a very low wave aren't heating.
4. A good command for my group, on a line within README.md's limits, is obeyed once the heater has
   had its time, even if the frequency drifts or a crossing is missed.
5. A rota never has my heater off outside my group's turns in it, or after its last round. After a
   catch-up, those fall where the copy says, and listeners that were behind and heard the same copy
   agree on them to the cycle.
6. No copy of the last rota taken up ever moves a listener back in it, or restarts it once it has
   ended.
7. Within README.md's limits, a spike, ringing or noise in an outage doesn't shift my turns.
8. Listeners from before rotas are still on the line, so orders' marks never change, and such a
   listener never reads a rota as an order.
9. The decoder uses integers and under 100 bytes, and no samples can crash it.

## Other rules
- A copy of an order has the same group, serial number and length. Orders' serial numbers are
  separate from rotas'.
- An order that's refused isn't saved for later, but a later copy of it can still be obeyed.
- A new rota replaces the old one from the cycle when it takes effect, so a turn of the old one
  doesn't start in that cycle.
- A cycle that doesn't count as heating lengthens the minimum heating time, and never a pause. That
  includes those around a missed crossing.
- Noise can pass for a cycle, so nothing counts as heating on a line where over a third of the
  cycles keep failing to be steady and strong enough. A few cycles of noise may count just after the
  line dies, or the listener starts.
- After an outage of half a second or more, the clock takes two cycles to find the wave, or several
  if it's low, and the next 48 good cycles don't count. Those are time without heat too, so an
  outage can be up to a second short of the maximum and still make a heater owe its minimum.
