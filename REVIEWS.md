# Reviews

## 2027-01-07, of commit 35e6fd4
I called the package from a project of my own, with `peak` 20,000 unless it says otherwise. These
worked: README's examples and the demo; a day-long rota of groups 240 to 255, and a catch-up to its
last second; a catch-up from one turn into a later one; and 12,000 rotas that each had a dropout of
one to four cycles at a random phase, with drift and either wiring. None of those was lost or
shifted. I also varied the noise, the wave's height and the sample rate, on live and dead lines.
Nothing panicked, and I saw no pause over its maximum.

### Bugs
**1. Noise on a dead line puts a listener minutes ahead in its rota, and no copy puts it right.**
- Input: a group 2 listener at 48,000 samples a second, with a maximum of 3,600 s and a minimum of
  10 s, hears a 60 Hz `Generator` whose `noise` is 3,000 throughout. Send a rota of groups 1 and 2,
  one off at once, turns of 1,800 s and 1 round. Ten seconds in, set the generator's `peak` to 0 for
  600 s. A copy of age 660 takes effect at 660 s.
- Right answer: off from 1,800 to 3,600 s, within a second or so. README says that "on a dead line,
  each listener counts at the last frequency that it measured", and rule 8 keeps a pause within the
  group's turns. README's warning is of louder noise, a fifth of the peak, in which no command is
  read. With this noise and no outage, the listener reads the rota and switches at just those times.
- What it did: off from 1,088 to 2,888 s. So it's off for 12 minutes of group 1's turn, and heats
  for 12 minutes of its own. With `noise` 2,600 it's 467 s early, and with 2,400 it's right.
- Gaussian noise during the outage does it too, with no copy sent. A deviation of 1,000, which is 5%
  of the peak, made it 151 s early. At 2,000 samples a second, 1,000 made it 33 s late, and 3,000
  made it 202 s early. That's the quietest noise in the test "a noisy dead line doesn't count as
  heating". On a live line, none of these three moved the turns.

**2. Good commands are lost at the noise that README allows.** This one leaves the heater on.
- Input: `peak` 100 and 1,000 samples a second. A warm listener hears one command for its group from
  `Generator(1000, 50, 60.0, seed)` with `noise` 1, for seeds 0 to 499. That's half the usual height
  and 2% of noise, which is one count of the converter.
- Right answer: each is obeyed, by rule 6, since all of that is within README's limits.
- What it did: it ignored 272 of 500 rotas, and 155 of 500 orders. With `peak` 20,000, a height of
  10,000 and `noise` 200, it ignored 11 and 7, and with `noise` 100, none.

### For the owner to decide
I saw each of these. README and NOTES.md allow them, but they could hurt.
- **An outage that outlasts the rota leaves slow listeners still in it.** README says to send a copy
  with the current age, but `marks_for_rota` refuses an age past the end. With the rota of bug 1, a
  run-down to 50 Hz and an hour without power, group 2 stayed off until 4,151 s. That's nine minutes
  after both the rota's end and the power's return. After a six-hour rota and outage, it took three
  more 10-minute pauses. What should a sender do then?
- **An outage doesn't make a warm heater owe any heating.** With a minimum of 600 s, a listener sat
  through six hours without power, and obeyed a 600 s order 11 s after the power came back. The pipe
  is then at its coldest. A listener that had restarted would have heated first.
- **A late copy can restart a rota that has ended,** if another came between. After a rota had run
  out and been canceled, a copy of age 0 ran it again. README's limits say so, but rule 10 and the
  ticket say that no copy ever does. Likewise, orders A, B and a late copy of A gave three pauses.
