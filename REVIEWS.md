# Reviews

## 2027-01-09, at 9f79be4
I found one bug, which takes an unusually large burst of input. I found no wrong keys, no stale
directions, and no value passed on from a field that was `private` at the time.

### Bug: a helper who is reading promptly is dropped when the shopper sends a long burst
- **Input.** A helper has joined, and does nothing but read its socket, over loopback. The page is
  `page A`, `item field a`, `item text b`, `end`. The shopper sends `relabel 0 a` 60,000 times in one
  write, and reads the replies as they come. That's 720 KB, as a program might send after its network
  stalled on a busy page.
- **The right answer.** The helper gets every edit, and stays. NOTES.md drops a helper "who falls 4 MiB
  behind". This one was waiting to read, and the whole burst is about a sixth of that.
- **What happened.** In 10 runs of 10, the helper got only 40 to 54 KB and was disconnected. The shopper
  got `left` after about 58,600 edits, so they'd have to pass on a new code. 50,000 edits get through.
- **With long lines too.** After 600 `value 0` lines of 8,000 bytes each, the same helper was dropped in
  5 runs of 5, having been sent under 400 KB.

### For the owner to decide
The first four are gaps that README.md or NOTES.md names. I saw each of them happen.
1. **"Show password" can show it to the helper.** With the focus on private item 3, `rekind 3 field` and
   `value 3 12345` send the helper `value 3 12345`. The pause goes on, so to the shopper the field still
   acts as private. Only README.md's advice to programs prevents this. Should a field that was once
   private keep its values back?
2. **After a refusal, a helper can count a PIN's keys again.** After `focus 99` is refused, a `focus` on a
   private field begins no pause. With silent remarks, 4 and 7 echoed keys gave 4 and 7 gaps between
   `delivered` lines. One late `value` for a removed field is enough to drop the page. Should a `focus`
   that's ignored begin a pause?
3. **A remark can tell the shopper to press something.** `say Press Enter` comes as `remark Press Enter`.
   Only the shopper's program, by using another voice, keeps that apart from directions.
4. **One long value ends the session,** with `bye too-long`, even a private one that would be thrown away.
5. **The cheapest route can be too long to remember.** Nothing limits how many keys a sentence names. To
   the middle of 60 random pages of each size, the worst had 4 steps at 300 items, 7 at 1,000 and 52 at
   10,000. That last sentence takes over a minute at the usual rate.

A first line can also take longer than NOTES.md's "60 seconds in all", since the minute starts again at
its first byte. One that was begun after 50 s got `bye idle` at 110 s. That's how the server library
holds off callers, so I don't count it.

### What I tried
All of it was on the built program, over real sockets.
- 800 random sessions of 200 steps, 40 at a time, against my own model of the screen reader and of the
  helper's view. They had all four edits, pauses, wrong turns, helpers who left or were dismissed, and
  labels that look like lines of the protocol.
- 150 pages of 10,000 items and nearly 1 MiB, each with a route, a late helper and a second outline.
- Floods from each side, 200,000 dismissals, helpers who never read, and a session beside eight floods.
- Lines at and over the limit, CRLF, bad UTF-8, invisible text, huge numbers, half-sent lines and 70 s of
  silence.
- 30 helpers racing for one code, a helper who hangs up at once, a shutdown, and an old code after a
  restart.

## 2027-01-09, at 9642013
A second review of the same code, looking where the first didn't. I found no new bug. The one above is
still open.

### For the owner to decide
I saw each of these happen. None breaks README.md or NOTES.md, and most are gaps that they name.
1. **An on-screen keypad gives its PIN away.** With ten `private` items labeled 0 to 9, the helper was
   sent `focus 4`, `focus 9`, `focus 2` and `focus 7`, in a pause. Where the secret is which item is
   chosen, `private` doesn't hide it, and README.md doesn't warn programs. Should it?
2. **A shopper who finds the item alone is sent back to it.** The helper points at Card number. The
   shopper takes a wrong turn, reaches the field before the correction is spoken, fills it in and moves
   on. They get no `arrived`, and then "Press Escape, then Shift F, to reach Card number". It happened on
   "Add to cart" too, after 1.5 s there, which invites a second press. Should landing on the item drop
   the pointer even when no directions stand?
3. **After `away`, a helper can count keys again.** It ends the pause, though the shopper may be typing
   in a browser's password prompt. With silent remarks, 4 and 7 echoed keys gave 4 and 7 bursts of
   `delivered` lines.
4. **"Stop" can wait for minutes.** All three are at the usual rate.
   - A helper left 100 remarks behind, and they were spoken after the next one's `joined`. The new
     helper's "Stop" was refused as `too-many-remarks`, and on a second try came after 131 s.
   - After one remark of 250 short words, then `quiet` and `dismiss`, a new helper's "Stop" took 83 s.
   - After `focus` on a 200-word paragraph, and `away` with no `quiet`, it took 67 s.
5. **A helper isn't heard while their page is downloading.** With the largest page, read at 500 kbit/s,
   `say Stop` took 16 s to reach a silent shopper. One who read nothing for 60 s was dropped, well short
   of 4 MiB behind, but that's the server library's way.
6. **Strangers can lock out an invited helper.** With all 3,012 places held, a good code got `bye full`.
   So did a helper who lost their connection, once a stranger took the place. Sessions under way went on.
7. **README.md's other warnings are real.** A card preview's `relabel` reaches the helper during a pause.
   A helper who sent three remarks and hung up with the page unread lost one, in 40 runs of 40. Without
   `speaking`, a remark comes straight after a new page, and a slower rate doesn't delay the next one.

### What I tried
All of it was on the built program, over real sockets.
- 2,000 pages of 2 to 300 items, sent in odd pieces, against my own search. Each spoken sentence, turned
  back into keys, was a cheapest route, and following it gave `progress` at each step and then `arrived`.
- Every Unicode character in a value, and 160 MB of labels and values replaced in one session.
- The memory limit: the largest page, long routes and a stalled helper's backlog, all at once.
- 45,000 edits in one write on a full page, under directions of 4,990 keys. They took a second, and other
  sessions waited under 10 ms. Eight of the largest pages in a row didn't drop a helper.
- Real minutes: a split line before and after 130 s of silence, 135 s of input that always stopped in
  mid-line, and a code first used after 130 s.
- Either side closing in mid-line or only half closing, and 20,000 sessions closed or reset, after which
  the relay's memory and open files hadn't grown.
- A helper timing about 200,000 replies while the shopper typed in a private field, for "the instant that
  the relay takes to read a line". The 40 slowest replies showed none of 4, 7 or 16 keys.
