# Reviews

## 2027-01-08, at 144fc25

I drove the built page in Chromium, with real key and mouse events. I tried held keys, double clicks, keys under a dialog, Find, Read aloud (its words, not its sound), clearing and Undo, two tabs, storage that's full, blocked or damaged, odd addresses, the browser's Back and a phone's width. I didn't use a screen reader.

I also took 600 random listeners through their plans (1,459 rows, 147 with a skip), and compared each row with Hear next and with a separate model of the warnings and of the ticket's rule for skipping. The only differences were bug 1 and question 2.

### Bugs, worst first

**1. The plan tells her to skip a story, and then counts on her having heard it.**

- **Input.** In a new browser, follow Felix Obi, and mark The Empty Berth and Signal at Danger. Check The Wrong Hat on the screen of Left Luggage, set Snow on the Line aside, and press P. This is the ticket's case 4, seen from the plan.
- **Right answer.** Someone who does just what the plan says is warned that The Midnight Connection gives away Snow on the Line. SPEC.md never lets an unheard story be spoiled without a warning. README.md says that a given-up story keeps its warning, and that she isn't told to skip if that would spoil a story without one.
- **What it did.** The page and the copy have the lines below. Snow on the Line is story 2 of Left Luggage, and no line names it. She skips it as row 1 says, meets both of row 3's conditions, and is told its ending. She has marked nothing that she didn't hear.

      1. Left Luggage. Read by Peter Varga, in 4 hours 45 minutes. You can skip to story 3, A Ticket for the Dog, and play on from there.
      2. The Wolf Note. Read by June Sato, in 7 hours. This is a detour.
      3. The Midnight Connection. Read by Peter Varga, in 8 hours 50 minutes. Spoiler warning: hear this only after Left Luggage and The Wolf Note.

  It happens when following Peter Varga too. I only saw it with this story, once it was set aside.

**2. A held G types itself into Find.** This is small.

- **Input.** On Hear next, hold G until it has repeated three times. Let go, and type "wolf".
- **Right answer.** Find opens empty, and finds The Wolf Note. Many patrons press slowly, and a held X, R or K acts just once, as does G with Alt and Shift.
- **What it did.** The field has "gggwolf", and Find says "Nothing in the catalog has that name." Read aloud never reads what's in the field, so she isn't told why.

### For the owner to decide

1. **Should a story that she was told to skip count as heard?** The ticket has Mark as heard mark the whole collection, so the skipped stories lose their warnings. Their boxes can't be cleared while the collection is marked, and nothing tells her to check single stories instead.
   - Go on from bug 1 with N, M and M. The Midnight Connection is suggested with no warning at all, and its screen offers "Remind me how Snow on the Line ended".
   - It also happens to a story that she hasn't given up. Follow Felix Obi, mark his three recorded novels, Left Luggage and The Wolf Note, and set Small Catches aside. She's told to skip to story 4 of A Table for Three. Mark that, bring Small Catches back, mark The Lamplighter's Round and Nine Wet Footprints, and follow Colm Brandt. Small Catches is suggested with no warning, and "You can skip to story 2, The Borrowed Oar, and play on from there." Story 3 gives away The Herring Alibi, which she has now been told to skip twice.
2. **Should someone who follows Tom Baptiste get a number?** Follow him, and mark The Salt Ledger and Low Tide at Noon. The ticket asks for "You can skip to story 2, The Borrowed Oar", and the page leaves it out, as README.md says, since story 3 gives away story 1. That's the safer choice, but she isn't told why, or that his story is the second.
3. **Should a tab say that another tab has changed its suggestion?** Turn Read aloud on at Hear next, and press X in a second tab. The first now suggests Low Tide at Noon, but its focus has dropped off the heading, and neither the title nor its warning is read. M there marks Low Tide at Noon, though The Salt Ledger is the last suggestion that she was read. The mark is announced, and can be undone.
4. **Should the browser's Back be able to cost her a stop?** Press A and H, follow the link Hear next, and press B, B and P. The trail is Hear next, All books, Your plan. Two of the browser's Backs then replace Your plan with Your history, and a third adds a stop. B and F are unaffected.
5. **Is a history from the first version still to be trusted?** The owner settled this once, and it's unchanged. One that lists The Salt Ledger gets Low Tide at Noon with no warning, though that version marked it for her.
