# Reviews

## 2027-01-07, at 9cc3d8f
No bug found. All of this was tried on the built server:
- About 14,000 random rehearsals in malls of two to seven floors, mixing crowds, controls, changeovers, resizes and `at`. No landing overfilled, no refusal changed anything, and no reversal took the last way out, or the last in service, from a floor with shoppers on it. Forecasts matched stepping, and with everything back in service all who had a route got there.
- About 120,000 small malls and rings, looking for a cause that long outlives its stop or doorway. About a dozen had one, as in point 3 below.
- The limits of numbers, times and lines, CRLF, tabs, bad UTF-8, a last line that's cut short, HTTP sent to the port, and two resizes of a landing in one second.
- Eight callers stepping, resizing, arriving and forecasting at once. The counts always added up.
- Up to 255 escalators feeding one landing, and eight chains of 31. `step 600` took under 0.2 s.

### For the owner to decide
README.md or NOTES.md allows each of these, but they could mislead a control room. Semicolons separate requests.

1. **A reversal can trap a floor while `floors` says `way_out=yes`.** A way out counts as clear even if it's held for as long as a stop further on lasts.

       floor g 0 exit; floor m 1; floor t 2; floor s 3; floor r 4
       landing G g 12 4; landing M m 12 4; landing T t 12 4; landing T2 t 12 4; landing S s 12 4; landing R r 12 4
       escalator tm T M 10; escalator mg M G 10; escalator express T2 G 10; escalator ms M S 10; escalator sr S R 10
       stop sr; arrive m 12 r; step 30; arrive t 40 s; step 60
       direction express up; arrive t 50 exit; step 600; floors; count

   The reversal replies `ok`, t has `way_out=yes`, and `departed=0`. Without the reversal, all 50 leave. Should a way out that's held behind a jam count as jammed?

2. **A busy landing can't be cordoned off, though the ticket has every `resize` reply `ok`.** This is the open question in NOTES.md. In README.md's first mall:

       arrive ground 500 cinema; step 60; stop up2; step 10; close up1; step 600; resize turn 6 4

   That gets `error occupied landing turn has 12 on it`. Closing the feeder, as README.md advises, doesn't clear a crowd that's waiting for a stopped escalator. A planned resize is dropped in the same way, and the rest of the evening runs with the old numbers. Only `events` and `forecast` show that.

3. **In a ring, `why` can blame a doorway long after it was widened.** The holds pass the old cause round and round.

       floor a 0 exit; floor b 1; floor c 2; landing A a 6 1; landing B b 12 6; landing C c 6 4
       escalator ab A B 60; escalator bc B C 60; escalator ca C A 20
       arrive b 5000 a; arrive c 5000 b; arrive a 5000 c; arrive a 5000 b
       step 160; resize A 20 20; step 600; step 600; step 600; why ca

   At time 1960, a hold that's two seconds old has `cause=narrow_doorway source=A since=104 chain=ca`, though A's doorway has been the widest allowed for half an hour. An emergency stop that has ended is passed round in the same way. Should a cause say that it has ended?

4. **A reversal can cut off a floor that the timetable is about to fill.** In README.md's first mall:

       at 50 arrive ground 500 cinema; direction down2 up; forecast 600; step 600; floors

   The reversal replies `ok`, the forecast gives no warning, and cinema ends with 500 shoppers and `way_out=no`.

5. **A resize or a reversal can jam a floor's only way out, and replies `ok`.** Begin with:

       floor g 0 exit; floor m 1; floor t 2; landing a g 20 6; landing b m 12 4; landing c t 20 6; landing d g 20 6
       escalator up1 a b 10; escalator up2 b c 10; escalator down1 b d 10; stop up2

   Then either of these leaves m with `way_out=jammed`, and none of the 50 gets out:

       arrive g 4 t; step 30; resize b 8 4; arrive m 50 exit; step 600; floors; count

       landing e m 12 4; escalator up3 e c 10; escalator down3 c d 10; arrive g 50 t
       direction up3 down; step 60; arrive m 50 exit; step 600; floors; count

6. **Shoppers wait at a jam though there's a clear way round.** From the same beginning as 5:

       landing e m 12 4; floor p -1; landing f p 12 4; escalator x e f 10; escalator y f d 10
       arrive g 6 t; step 30; arrive m 50 exit; step 600; floors; count

   Floor m has `way_out=yes`, and `departed=0`.

7. **Shoppers on a floor can wait out a whole evening with no explanation.** In README.md's first mall:

       resize turn 4 4; every 1 1 3000 arrive ground 2 cinema; step 60; arrive fashion 10 cinema
       step 600; step 600; step 600; step 600; floors; events

   After 40 minutes the ten are still on fashion, while riders pass through. Nothing is held, so there's no event or cause.

## 2027-01-07, a second review, at 7c3e485
No bug found. This one looked where the first didn't, again on the built server:
- 2,100 random malls that gained floors, landings and escalators while they ran, with `every` and `cancel` too. Replaying `events` always gave what `escalators` showed, a clock that began 30 minutes later changed nothing but the times, and in the end all who had a route got there.
- About 49,000 malls with only one route between any two floors. No escalator that was as fast as all its feeders together was called slow. In 40,000 that had no holds, one escalator was then stopped or closed for a while. About 300 of those had a hold with another cause, and each of the 16 that were read named a real bottleneck.
- About 800 malls with up to 256 escalators into and out of a few landings, many of them stopped. `step 600` took under a second.
- Callers who half-close, hang up early, never read, send 200 MB of blank lines, or send 300,000 requests on one connection. Also 900 callers at once, a shutdown among them, and stops pressed during another caller's long batch.

### For the owner to decide
These follow the first review's seven. The pages allow 9 to 12, and 8 and 13 come from how the server library treats callers.

8. **An emergency stop can wait 15 seconds behind another caller's batch.** Describe a mall of the largest size, with I from 0 to 31 in the first and last lines, and from 0 to 255 in the second. Floor numbers wrap at 32.

       floor fI I
       landing aI fI 100 20; landing bI f(I+1) 100 1; escalator eI aI bI 200
       arrive fI 1000000 f(I+5)

   Open two new connections. On the first, send 80 lines of `step 600` together. A second later, on the other, send `forecast 60`, and half a second after its reply, `stop e1`. The stop replies after about 15 s, and `why e1` has `since=40200`, so some 60 more steps ran first. Without the forecast it waits for just one step, as README.md suggests. The library queues new callers whose work is heavy: in a scratch copy with `queues_new_callers: false` in both the options and their limits, the stop took 0.2 s at most. Should this server turn that off?

9. **A reversal can take the only way out from a floor where a crowd is about to be stranded.** A floor that shoppers only pass through isn't "occupied" until one boards for it, even if a stop means that they'll wait there. In README.md's first mall:

       escalator express foyer atrium 30; stop up2; arrive ground 500 cinema
       direction down1 up; step 600; floors

   The reversal replies `ok`, and fashion ends with `shoppers=22` and `way_out=no`. Without the reversal it has `way_out=yes`. Rule 3 in NOTES.md protects a floor that shoppers "are heading for", and README.md's list of limits doesn't have this one. Should a floor on their route count?

10. **`why` can miss the emergency stop that keeps an escalator held.** No ring is needed, as it was in 3. In README.md's first mall:

        speed up2 1; arrive ground 500 cinema; step 25; stop up2; step 600; speed up2 2; step 600; why up1

    After 20 minutes that still has `cause=slow_escalator source=up2 since=23`. It's the original cause, but up2 is no longer slow, and only its emergency stop keeps up1 held. Should `why` also say what a hold is waiting for now?

11. **One `step` can lose the only record that an entry was refused.** Begin with `floor g 0 exit; floor t 1`, and add 20 copies of `landing aI g 12 4; landing bI t 6 1; escalator eI aI bI 10`. Then:

        arrive g 100000 t; at 5 send t 50 exit; step 600; events; timetable

    Holds and restarts have pushed out the first 501 events, and the refusal with them. The entry has left the timetable too, just as if it had run. Only a forecast beforehand shows it.

12. **A planned `close` calls off a changeover and leaves no trace.** In README.md's first mall:

        arrive ground 500 cinema; step 60; changeover up2 down; at 65 close up2; forecast 100; step 100; events

    up2 never reverses, and stays closed. Neither the forecast nor `events` says that the changeover was called off, though both report one that fails.

13. **A caller who hangs up without reading has only its first few requests carried out.** `cat examples/evening.txt > /dev/tcp/127.0.0.1/9000` leaves two floors and no landings. Of four `stop` lines sent together in that way, two were pressed. A caller who only closes its sending side loses nothing. README.md doesn't say that a caller has to stay for its replies.
