# Notes

## Open questions
- **Should an outage that's still under the maximum count against a pause that starts in it?** The
  ticket says that a shorter outage changes nothing, so it doesn't. But 590 s without power and then
  a turn's pause of 600 s leave a pipe cold for 1,190 s, though its maximum is 600.

## Rules that must always hold
1. A damaged command never turns my heater off.
2. A command for another group never turns my heater off.
3. Every pause ends by itself within my maximum, whatever mix of rotas, orders, copies and damage
   arrives, and even if the wave disappears.
4. After a pause, my heater gets its minimum heating time, whatever is ordered. A dead line,
   noise and a very low wave aren't heating. After going without heat for longer than my maximum,
   it gets that minimum before any pause too.
5. No command extends a pause, whether it's a copy or a new one.
6. A good command for my group, on a line within README.md's limits, is obeyed once the heater has
   had its time, even if the frequency drifts or a crossing is missed.
7. The decoder uses integers and under 100 bytes, and no samples can crash it.
8. A rota never has my heater off outside my group's turns in it, or after its last round. After a
   catch-up, those fall where the copy says.
9. Orders' marks never change, and a listener from before rotas never reads a rota as an order.
10. No copy of the last rota taken up ever moves a listener back in it, or restarts it once it has
    ended. Only a rota like that one is a copy, so an earlier one can run again.
11. Listeners that were behind, and hear the same copy, agree on the turns from then on, to the
    cycle.
12. Within README.md's limits, a spike, ringing or noise in an outage doesn't shift my turns.

## Other rules
- An order that's refused isn't saved for later, but a later copy of it can still be obeyed.
- A copy of an order has the same group, serial number and length.
- A cycle counts as heating only if crossings were seen at both its ends, a period apart, and it
  had a fifth of the usual power. So an outage, a very low wave or a missed crossing lengthens the
  minimum heating time, and never the pause.
- Noise can pass for a cycle, so no cycle counts on a line where over a third keep failing that
  test. After an outage of half a second or more, the first 48 good cycles don't count, and the
  clock takes two cycles to find the wave before those, or several if it's low. A few cycles of
  noise may count just after the line dies, or the listener starts.
- The cycles that don't count are time without heat too, so an outage can be up to a second short of
  the maximum and still make a heater owe its minimum.
- A command takes effect one cycle after it ends, since a mark is judged by the cycle after it.
- Only a catch-up ends a pause early, and only one that a turn of the same rota started. If it lands
  outside the group's turns, the pause ends at once. Otherwise it ends with those turns, or at its
  old end if that's sooner. An order's pause keeps its end, and so does a replaced rota's.
- A rota's first turn pauses its first group and those after it, as many as are off at once. Each
  later turn moves that along by one, and wraps. A round has as many turns as there are groups.
- In any cycle of its turn when a heater is on and has had its minimum, it goes off until its
  consecutive turns end, or for its maximum if that's sooner. Only a catch-up shifts the turns, and
  they run on through a dead line.
- A listener takes up a rota that includes its group, even while paused or owed heating. It ignores
  any other, and doesn't remember its serial number.
- A copy of a rota says the same as the last one taken up, but for its age. If that's ahead of the
  listener's count by a cycle or more, the listener catches up, by any amount and any number of
  times. From the cycle when the copy takes effect, the turns and the rota's end fall where it says.
  Skipped turns aren't made up, and landing in a turn is like joining the rota late.
- Any other rota with the serial number of the last one taken up changes nothing, even after that
  one has ended. A restart forgets the rota. Orders' serial numbers are separate.
- A rota with another serial number replaces the old one from the cycle when it takes effect, so a
  turn of the old one doesn't start in that cycle. One of 0 rounds cancels it. A pause under way
  keeps its end.
- An order that takes effect in the cycle when a rota's pause starts is refused.
- A sender is refused a rota unless it has a serial number of 0 to 255, 2 to 16 groups within 0 to
  255, some but not all of them off, turns of 1 to 3,600 s, 0 to 255 rounds, a length of at most
  86,400 s, and an age that's less than its length, or 0. It takes at most 25 s to send.
