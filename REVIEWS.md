# Reviews
Bugs 1 and 3 below have since been fixed, and README.md now gives true limits for 2 and 4. The owner
has answered each question, and README.md has the answers.

## 2027-01-07, of commit 35e6fd4
I called the package from a project of my own, with `peak` 20,000 unless it says otherwise. These
worked: README's examples and the demo; a day-long rota of groups 240 to 255, and a catch-up to its
last second; a catch-up from one turn into a later one; and 12,000 rotas that each had a dropout of
one to four cycles at a random phase, with drift and either wiring. None of those was lost or
shifted. I also varied the noise, the wave's height and the sample rate, on live and dead lines.
Nothing panicked, and I saw no pause over its maximum.

### Bugs
**1. Noise on a dead line puts a listener minutes ahead in its rota, and no copy puts it right.**
- Input: a group 2 listener at 48,000 samples a second, with a maximum of 3,600 s and a minimum of
  10 s, hears a 60 Hz `Generator` whose `noise` is 3,000 throughout. Send a rota of groups 1 and 2,
  one off at once, turns of 1,800 s and 1 round. Ten seconds in, set the generator's `peak` to 0 for
  600 s. A copy of age 660 takes effect at 660 s.
- Right answer: off from 1,800 to 3,600 s, within a second or so. README says that "on a dead line,
  each listener counts at the last frequency that it measured", and rule 8 keeps a pause within the
  group's turns. README's warning is of louder noise, a fifth of the peak, in which no command is
  read. With this noise and no outage, the listener reads the rota and switches at just those times.
- What it did: off from 1,088 to 2,888 s. So it's off for 12 minutes of group 1's turn, and heats
  for 12 minutes of its own. With `noise` 2,600 it's 467 s early, and with 2,400 it's right.
- Gaussian noise during the outage does it too, with no copy sent. A deviation of 1,000, which is 5%
  of the peak, made it 151 s early. At 2,000 samples a second, 1,000 made it 33 s late, and 3,000
  made it 202 s early. That's the quietest noise in the test "a noisy dead line doesn't count as
  heating". On a live line, none of these three moved the turns.

**2. Good commands are lost at the noise that README allows.** This one leaves the heater on.
- Input: `peak` 100 and 1,000 samples a second. A warm listener hears one command for its group from
  `Generator(1000, 50, 60.0, seed)` with `noise` 1, for seeds 0 to 499. That's half the usual height
  and 2% of noise, which is one count of the converter.
- Right answer: each is obeyed, by rule 6, since all of that is within README's limits.
- What it did: it ignored 272 of 500 rotas, and 155 of 500 orders. With `peak` 20,000, a height of
  10,000 and `noise` 200, it ignored 11 and 7, and with `noise` 100, none.

### For the owner to decide
I saw each of these. README and NOTES.md allow them, but they could hurt.
- **An outage that outlasts the rota leaves slow listeners still in it.** README says to send a copy
  with the current age, but `marks_for_rota` refuses an age past the end. With the rota of bug 1, a
  run-down to 50 Hz and an hour without power, group 2 stayed off until 4,151 s. That's nine minutes
  after both the rota's end and the power's return. After a six-hour rota and outage, it took three
  more 10-minute pauses. What should a sender do then?
- **An outage doesn't make a warm heater owe any heating.** With a minimum of 600 s, a listener sat
  through six hours without power, and obeyed a 600 s order 11 s after the power came back. The pipe
  is then at its coldest. A listener that had restarted would have heated first.
- **A late copy can restart a rota that has ended,** if another came between. After a rota had run
  out and been canceled, a copy of age 0 ran it again. README's limits say so, but rule 10 and the
  ticket say that no copy ever does. Likewise, orders A, B and a late copy of A gave three pauses.

## 2027-01-07, a second review, of commit 21deaf0
I looked where the first didn't, again from a project of my own, with `peak` 20,000 and a 60 Hz
wave unless it says otherwise. The code hasn't changed, so the bugs above still stand. These worked:
- 51,858 rotas on a clean wave, at 50 to 70 Hz and 1,000 to 1,294 samples a second, with the lowest
  and highest `peak` and height, and either wiring. None was lost.
- 6,000 orders that were abandoned for another command, stalled, or overlapped by a second sender.
  None paused another group that I listened for, or paused for the wrong time.
- A spike in every cycle, of either sign and at each of 100 phases. The turns didn't move.
- Ten minutes without power, after a clean cut or a fading wave. The count was within 3 s after a
  cut, and 9 s after a fade.

Nothing panicked, and I saw no pause over its maximum.

### Bugs
**3. A spike or ringing as the power fails puts a listener ahead in its rota, and no copy puts it
right.** Unlike bug 1, this needs no noise, and the dead line is silent.
- Input: a warm group 2 listener at 48,000 samples a second, with a maximum of 3,600 s and a minimum
  of 10 s, takes up the rota of bug 1 from a clean `Generator`. Ten seconds in, the wave stops after
  640 of a cycle's 800 samples. The next sample is 3,000, and the rest of 600 s are 0. The wave then
  comes back, and a copy of age 660 takes effect at 660 s.
- Right answer: off from 1,800 to 3,600 s, by rule 8. The generator never left 60 Hz, and README
  gives 0.3 s for ten minutes without power after a steady wave, at this rate. With that one sample
  0 too, it's 0.02 s out.
- What it did: off from 1,783 to 3,583 s. It was 5 to 17 s early for any cut that I tried in the
  last fifth of a cycle.
- It's worse if the line rings when the breaker opens. In place of the spike, let the voltage v at
  the cut die away as `v * exp(-t / 20 ms) * cos(tau * 300 Hz * t)`. It was then off from 1,700 to
  3,500 s, so for 100 s of group 1's turn. Cuts at 8 of 10 phases made it 18 to 99 s early. The
  results at 2,000 samples a second were much the same.

**4. A slow ripple within README's 2% of noise loses every command.** This one leaves the heater on.
Unlike bug 2, it happens at the usual height, and sending more copies doesn't help.
- Input: a warm listener at 2,000 samples a second hears an order for its group from a clean
  `Generator`. Add a 45 Hz sine of height 400, which is 2% of the wave's. I tried 40 phases of it.
- Right answer: each is obeyed, by rule 6. README asks only that noise be within 2% of the wave's
  height, and doesn't say that it has to be random.
- What it did: it ignored all 40, and did the same with 25 Hz, and at 48,000 samples a second. It
  ignored 26 with a height of 300, and none with 250. A 180 Hz sine did no harm.
- Flicker does it too, as an unevenly firing engine might make. With cycles that were by turns 1.1%
  high and 1.1% low, it ignored 20 copies in a row. At 0.9% it obeyed the first.

### For the owner to decide
I saw each of these. README and NOTES.md allow them, but they could hurt.
- **A new serial number doesn't put right a listener that's paused,** though README offers it as the
  cure after an outage. With the ringing of bug 3, group 1 still came on 100 s before its turn
  ended, and heated for its minimum. It's worse for one that's behind. After a run-down to 50 Hz and
  600 s without power, I sent a new serial number and then a copy of that. Group 1 stayed off until
  1,901 s, which is 101 s into group 2's turn. With a copy of the old rota first, it came on at
  1,800 s. Should README tell a sender to use that order?
- **Nothing can call off a pause.** A rota that was canceled at 30 s left group 1 off until 1,800 s.
  So after a mistaken rota or order, only the maximum protects the pipe.
- **A short order can cost a whole turn.** With a minimum of 600 s, an order of 1 s took effect 5 s
  before a turn of 600 s. The heater then ran for all but the last 4 s of that turn.
- **A serial number is remembered for good.** A day after a one-hour rota began, a different one
  with the same number was ignored. A sender that restarts and counts from 1 again could do that,
  and can't tell that nobody is taking turns.
