# Reviews

The bugs in both of these reviews have since been fixed. The owner settled the two questions about skipping by the rule in README.md, and wants no change for the others.

## 2027-01-08, second review, at 32479f1

I drove the built page in Chromium, and looked where the review below didn't. I tried windows of the sizes that 200% and 400% zoom leave, forced colors, the accessibility tree, a held Enter, Caps Lock and other keyboard layouts, and changing the screen behind an open dialog. I also tried a frozen tab, a page restored by Back after another tab's change, hosting in a folder, a browser with no speech, a trail of 601 stops and 150 Undos. I didn't use a screen reader.

I pressed 7,000 random keys with Read aloud on, and after each compared the warnings, tags, checkboxes and reminders with a separate model. All of them matched. The run also turned up bug 3.

The program hasn't changed since the review below, so its bugs and questions still stand.

### Bugs, worst first

**1. At 200% zoom, the keyboard jumps over the spoiler warning.**

- **Input.** Open the page in a new browser with a viewport of 683 by 330, which is about what a 1366 by 768 laptop has at 200%. Press X, so that Low Tide at Noon is suggested, and then Tab.
- **Right answer.** The heading that has the focus is in view, with its warning. SPEC.md has no spoiler suggested without one, and style.css means the page for "someone who has a little sight".
- **What it did.** After X, the page is scrolled to its top. She sees a cover that says "Low Tide at Noon", but the focused heading begins 403 pixels down and the warning 485, both below the window. Tab then scrolls to Mark as heard, which leaves the warning wholly above the window. So she sees the title, the reason and the button, and never the warning, unless she scrolls for it. N and "Skip to the content" also go to the top, and don't show the heading. The warning is jumped at 640 by 310 and 480 by 235 too, and is in view at 853 by 420.

**2. A held Enter on Find picks The Salt Ledger.**

- **Input.** In a new browser, Tab to "Find a book you've finished", and hold Enter until it repeats once. The Find button at the top does the same.
- **Right answer.** Find opens and waits for a name. Many patrons press slowly, and a held Enter acts just once on Mark as heard, Keys and Clear the history. This button is a newcomer's way in.
- **What it did.** Find opens and closes at once, and she's on the screen of The Salt Ledger, which she never chose. Read aloud breaks off its prompt and reads that book, with "Mark as heard". It can cost her stops too: after A, H and B, it replaces Your history on the trail. This isn't the held G below, which types into the field.

**3. If the screen changes behind a dialog, closing it loses the focus, and nothing is read.**

- **Input.** In a new browser, press R, X and M, so that The Lamplighter's Round is suggested. Press G or K while the notice is still up, then F8 and Enter for its Undo, and then Escape.
- **Right answer.** The focus goes to the heading, and the voice reads "Hear next: Low Tide at Noon" with its warning, as it does after U. README.md says that Read aloud "reads a changed suggestion with its warning".
- **What it did.** The voice says "Your last change is undone." and reads the dialog again. After Escape, nothing has the focus and nothing is said. Neither the new suggestion nor its warning has been read, and M marks Low Tide at Noon. The browser's Back does it too: press E, A, R and G, go Back, and press Escape. She's at The Salt Ledger, in silence.

**4. At 400% zoom, Find's names can't be read.**

- **Input.** With a viewport of 480 by 235, which is about what a 1920 by 1080 screen has at 400%, press G and type "wolf".
- **Right answer.** She can see The Wolf Note before she picks it.
- **What it did.** The list is 12 pixels high, and shows the edge of the highlight with no words. At 320 by 256 it's 8 pixels high. Even at 1280 by 800, long rows don't wrap, so A Bell Under Water's "spoiler warning" is cut short, and at a phone's width it's out of sight.

### For the owner to decide

1. **Should the Following list read the story to skip to?** In the ticket's case 5, with Read aloud on, she's told to skip to story 3. Choose Colm Brandt in the list, and the voice says only "Now following Colm Brandt. Hear next: Small Catches." The page now says story 2, but the last number that she heard skips a story that she's there for. N reads the new one, and nothing tells her to press it.
2. **Should Read aloud say which list a link is in?** On Eighty-Seven Keys, Tab reads "The Wolf Note, Link", and never "What to hear first". It reads A Duet for Strangers twice in the same words, once as a sequel and once under "Books that would spoil this one". S, C and V read their lists' headings, but those two lists have no key.
3. **Should hearing a volume in a collection make its series the last one heard?** Follow Ida Lark, and mark The Wolf Note and then Left Luggage. Eighty-Seven Keys is suggested. Check the three stories of Left Luggage instead, and it's The Midnight Connection. She has heard the same stories, and both suggestions are safe.
4. **Should clearing the history forget a guessed detective?** Choose nothing, mark The Wolf Note, and clear the history. She still follows Ida Lark, though removing that one book returns her to Marian Teague.

## 2027-01-08, at 144fc25

I drove the built page in Chromium, with real key and mouse events. I tried held keys, double clicks, keys under a dialog, Find, Read aloud (its words, not its sound), clearing and Undo, two tabs, storage that's full, blocked or damaged, odd addresses, the browser's Back and a phone's width. I didn't use a screen reader.

I also took 600 random listeners through their plans (1,459 rows, 147 with a skip), and compared each row with Hear next and with a separate model of the warnings and of the ticket's rule for skipping. The only differences were bug 1 and question 2.

### Bugs, worst first

**1. The plan tells her to skip a story, and then counts on her having heard it.**

- **Input.** In a new browser, follow Felix Obi, and mark The Empty Berth and Signal at Danger. Check The Wrong Hat on the screen of Left Luggage, set Snow on the Line aside, and press P. This is the ticket's case 4, seen from the plan.
- **Right answer.** Someone who does just what the plan says is warned that The Midnight Connection gives away Snow on the Line. SPEC.md never lets an unheard story be spoiled without a warning. README.md says that a given-up story keeps its warning, and that she isn't told to skip if that would spoil a story without one.
- **What it did.** The page and the copy have the lines below. Snow on the Line is story 2 of Left Luggage, and no line names it. She skips it as row 1 says, meets both of row 3's conditions, and is told its ending. She has marked nothing that she didn't hear.

      1. Left Luggage. Read by Peter Varga, in 4 hours 45 minutes. You can skip to story 3, A Ticket for the Dog, and play on from there.
      2. The Wolf Note. Read by June Sato, in 7 hours. This is a detour.
      3. The Midnight Connection. Read by Peter Varga, in 8 hours 50 minutes. Spoiler warning: hear this only after Left Luggage and The Wolf Note.

  It happens when following Peter Varga too. I only saw it with this story, once it was set aside.

**2. A held G types itself into Find.** This is small.

- **Input.** On Hear next, hold G until it has repeated three times. Let go, and type "wolf".
- **Right answer.** Find opens empty, and finds The Wolf Note. Many patrons press slowly, and a held X, R or K acts just once, as does G with Alt and Shift.
- **What it did.** The field has "gggwolf", and Find says "Nothing in the catalog has that name." Read aloud never reads what's in the field, so she isn't told why.

### For the owner to decide

1. **Should a story that she was told to skip count as heard?** The ticket has Mark as heard mark the whole collection, so the skipped stories lose their warnings. Their boxes can't be cleared while the collection is marked, and nothing tells her to check single stories instead.
   - Go on from bug 1 with N, M and M. The Midnight Connection is suggested with no warning at all, and its screen offers "Remind me how Snow on the Line ended".
   - It also happens to a story that she hasn't given up. Follow Felix Obi, mark his three recorded novels, Left Luggage and The Wolf Note, and set Small Catches aside. She's told to skip to story 4 of A Table for Three. Mark that, bring Small Catches back, mark The Lamplighter's Round and Nine Wet Footprints, and follow Colm Brandt. Small Catches is suggested with no warning, and "You can skip to story 2, The Borrowed Oar, and play on from there." Story 3 gives away The Herring Alibi, which she has now been told to skip twice.
2. **Should someone who follows Tom Baptiste get a number?** Follow him, and mark The Salt Ledger and Low Tide at Noon. The ticket asks for "You can skip to story 2, The Borrowed Oar", and the page leaves it out, as README.md says, since story 3 gives away story 1. That's the safer choice, but she isn't told why, or that his story is the second.
3. **Should a tab say that another tab has changed its suggestion?** Turn Read aloud on at Hear next, and press X in a second tab. The first now suggests Low Tide at Noon, but its focus has dropped off the heading, and neither the title nor its warning is read. M there marks Low Tide at Noon, though The Salt Ledger is the last suggestion that she was read. The mark is announced, and can be undone.
4. **Should the browser's Back be able to cost her a stop?** Press A and H, follow the link Hear next, and press B, B and P. The trail is Hear next, All books, Your plan. Two of the browser's Backs then replace Your plan with Your history, and a third adds a stop. B and F are unaffected.
5. **Is a history from the first version still to be trusted?** The owner settled this once, and it's unchanged. One that lists The Salt Ledger gets Low Tide at Noon with no warning, though that version marked it for her.
