# Notes

## Open questions
- **Should the last record of a backup be padded?** Records have a fixed size, but a restore has to
  match byte for byte. So a stream that ends partway through a record ends with a short one.

## Rules that must always hold
1. A backup puts every byte that I send on tape once, in order, however often it pauses.
2. A restore gives me exactly the bytes that I asked for, across any windows and tapes. If a tape is
   damaged I get an error, and never wrong bytes.
3. A record is never split. One that won't fit goes whole onto the next tape.
4. The mover moves nothing outside my window, and when it pauses it tells me whether it met the
   window's edge or the tape's end.
5. A request that I make in the wrong state fails and changes nothing.
6. Once I'm told that a write is done, or that a backup has paused or finished, a crash can't lose it.
7. Nobody touches a tape without signing in, or while I have it open. (Readers may share a
   write-protected one.)
