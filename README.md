# The Next Book to Hear

A talking-book catalog for someone who listens to the page as well as to the books. She has finished a mystery and wants more of its detective, who turns up in four series. The page suggests one recording, says which volumes that skips and why, and keeps a trail that she can retrace. Its 19 books and everyone in them are invented, so there's no audio to play.

It's written in Stet, and has no server. Stet's pages are experimental.

    stet run --watch    # serves it at http://127.0.0.1:8080, with Node 22.15 or later
    stet prove
    stet test
    stet release        # writes the site to site/dist

## Using it

A first visit has an empty history, at whatever address it begins, and follows Marian Teague. So does a visit whose saved history can't be read. While the history is empty, **Hear next** says so, and has a button above its suggestion, **Find a book you've finished**. That opens Find, which takes you to the book so that you can mark it.

Mark the suggestion as heard to get the next one, or explore a book for its sequels, crossovers and narrators. You can follow a detective, a narrator or a series. **Read aloud** has the browser speak whatever you move to, if you have no screen reader.

Tab and Enter reach everything, and these letters are quicker. Each also works with Alt and Shift, for screen readers that keep single letters for themselves. **Keys** can turn the single letters off.

| To | Press |
|-|-|
| Go to the next book to hear, or explore it | N, E |
| Mark or unmark a book, or undo a change | M, U |
| Jump to a book's sequels, crossovers or voices | S, C, V |
| Go back or forward on the trail, or to its list | B, F, T |
| Go to all the books, your history, or a name | A, H, G |
| Turn reading aloud on or off, or list the keys | R, K |

## The rules that it keeps

The proofs are about the functions that decide, and hold for every listening history. That the page draws and saves their answers is only tested.

**A story counts as heard only if you marked it, or a book that contains it.** It's proved that a new listener has heard nothing, that marking something adds just its stories, and that taking it back adds none. That a first visit starts from that listener is only tested, and so are Undo, clearing and reloading. Those tests play whole sessions, and compare the history, warnings and recaps with a plain list of what was marked. A saved history is taken as it stands, so one from an earlier version of the page may list *The Salt Ledger* though you never marked it. You can remove it under **Your history**.

**Hearing a collection counts as hearing exactly the stories inside it.** It's proved that marking a book adds its stories and no others, and that taking it back keeps just those that were also heard elsewhere.

**A book that spoils an unheard one is never suggested without a warning.** It's proved that a suggestion has a warning exactly when playing it would tell an ending before that story has been heard. That covers a collection that reads its own stories in the wrong order. The same is proved of the tag on an unfinished book in the catalog's lists.

**The warning reveals no plot.** It's proved to be one fixed sentence around a list of titles. Joining the titles into that list is only tested. The endings are private to one file, whose only public function is proved to give out just those of heard stories, for "Remind me how it ended". That the titles and blurbs give nothing away is the writer's judgment, with a rough test for shared words.

**Every link works without a mouse.** This is only tested. One test tabs through every link on all 34 screens, with and without a history, and others follow links with Enter and check where the focus lands.

It's also proved that:
- A suggestion is a recorded book that you haven't finished. While what you follow has a recording with something new in it, there's a suggestion, and if one of those recordings is safe, so is the suggestion.
- Every unfinished earlier volume of the suggestion's series is among its gaps. Finding those volumes, and the reason given for each, are only tested.
- Following a link never loses the stops behind you, and retracing the trail loses none at all.

These are only tested: the order of the suggestions, and that taking them all never spoils a story that has a recording.

Nobody has tried the page with a real screen reader, or in any browser but Chromium. The tests check the words that Read aloud is given, and not the sound.

## Where the brief was silent

- The series that you heard last comes first, and then the rest in the order of publication.
- A spoiler is put off while anything safe is left, even if that takes a detour to another detective's book. An unrecorded book can be spoiled too, since you may read it in braille, and you can mark it as heard.
- If you follow a detective, and mark a book without them that wasn't the suggestion, the page follows that book's detective and says so. If you remove your only book with the detective you follow, it follows the detective of your latest entry, or Marian Teague if there's none left.
- The history is kept in the browser and shared by its tabs. Each tab has its own trail. Going somewhere new from an earlier stop replaces the later stops, as a browser does.

## The code

In site/src, catalog/ has the books, rules/ has the decisions and their claims, and words/ turns those into sentences. Only state/ and views/ know that there's a page.

It uses Stet's look, icons, dialog, toasts, shortcuts, combobox and undo. It leaves out:
- data_table and tree_view, since short lists of plain links are quicker to hear, and need no keys of their own.
- The Select in menus, since the options are plain text, which the browser's own select handles.
- tabs and tooltips, which would hide things from someone who reads straight down the page.
- The look's `shell`, since its bar at the bottom of a phone would be far from its place in the reading order.
