# Notes

## Open questions
- **Is the maximum pause in the generator's time, or the wall clock's?** SPEC.md makes cycles the
  clock, so a second here is 60 cycles, and a pause of 10 minutes lasts 12 at 50 Hz. A faulty
  sensor, or a generator that slows to 34 Hz, could make that 17 to 19. A fast wave could cut 10
  minutes of heating to just over 7. Choose the limits with those margins. The limits could count
  samples instead, but on a slow generator a heater would then come back before its turn was over.
- **May an old order's copy start a second pause?** Only the last order obeyed is remembered, so A,
  B and then a copy of A give three pauses, each after the minimum heating time. A copy is also
  obeyed again after a restart. To refuse the first, serial numbers would have to count up, and a
  sender that lost its count would be ignored for a while. The second needs storage.
- **Should a listener obey orders as soon as it starts?** It can't know whether it was restarted in
  a pause, so it heats for the minimum time first. After a blackout that restarts every listener,
  the village can't shed any heater for that long.
- **Is a CRC sure enough for "a damaged command never turns the heater off"?** Damage that neatly
  rewrites six or more bits can spell another good command, and no listener could tell. So can
  the start of one command joined to the end of another. Lost marks alone never can.
- **How low a wave still counts as heating?** README.md allows half the usual height, so any cycle
  with a fifth of the usual power (45% of the height) counts in full. A long brownout just above
  that heats poorly, so choose the minimum with that margin.
- **How noisy can the line be?** At 48,000 samples a second, noise of a fifth of the peak can make
  the clock count falling crossings too, once it has missed one. While that lasts, no command is
  read, and a pause can end in half its time. Filter such a line before it's sampled.

## Rules that must always hold
1. A damaged command never turns my heater off.
2. A command for another group never turns my heater off.
3. Every pause ends by itself within my maximum, even if the wave disappears.
4. After a pause, my heater gets its minimum heating time, whatever is ordered. A dead line,
   noise and a very low wave aren't heating.
5. A repeated copy of a command never extends the pause.
6. A good command for my group is obeyed once the heater has had its time, even if the frequency
   drifts or a crossing is missed.
7. The decoder uses integers and under 100 bytes, and no samples can crash it.

## Other rules
- An order that's refused isn't saved for later, but a later copy of it can still be obeyed.
- Only the last order that was obeyed is remembered, and only until a restart. A copy is an order
  with the same group, serial number and length.
- A cycle counts as heating only if crossings were seen at both its ends, a period apart, and it
  had a fifth of the usual power. So an outage, a very low wave or a missed crossing lengthens the
  minimum heating time, and never the pause.
- Noise can pass for a cycle, so no cycle counts on a line where over a third keep failing that
  test. After an outage of half a second or more, the first 48 good cycles don't count. A few
  cycles of noise may count just after the line dies, or the listener starts.
- A pause starts one cycle after its command ends, since a mark is judged by the cycle after it.
- No command ends a pause early.
