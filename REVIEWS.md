# Reviews

## 2027-01-09, at 1d4ebac

One small bug, in the layout on a phone. I found no wrong figure, panic or slow case, and nothing that was lost without a warning.

### What I tried

All of it was on the built page, in Chromium.

- **The figures,** against a separate model with 60-digit distances: 150 families of up to 24 homes and 24 people, in four years each, with someone lifted about half the time. Homes were scattered, on a grid with many ties, on a line, almost on a line, or within a few km, and often shared an address. The host and its ties, the reunion, the turn, the balances, the cars, the totals for gold and silver, and copper's longest trip all agreed.
- **Editing:** bad and half-typed years, moves out of order, a double click on Save, shortcuts inside a form, odd names, removing a marked person and adding a namesake, reunions in 1850 and 2100, drops by mouse and by finger, drags off the map, and undo.
- **Saved work:** replacing a family and getting it back, opening a file twice, files that were cut short, inconsistent or from before reunions, unreadable storage, full storage (it warns), two tabs editing at once, and going Back to a page after another tab's change.
- **The largest family:** 24 homes, 24 people who move every year, and 251 reunions. Opening it, changing the year, lifting and saving each took under half a second.
- **Touch screens** from 320 to 412 px wide.

### Bugs

1. **On a touch screen narrower than 389 px, the page doesn't fit.** It's minor, since everything can still be reached.
   - Input: open the sample on a phone that's 360 or 375 px wide. In a test, that's `tab = open_blank_tab(); tab.add_touch_screen(); tab.resize(360, 740); tab.visit("/")`.
   - Right: the page fits the screen, as it does in a window of that width with a mouse. The ticket wants it to read well on a phone, and the project's own tests expect no overflow at 360 px.
   - Seen: `tab.overflows_horizontally(css("html"))` is true. The page is 389 px wide and slides sideways. **New family** runs from 260 to 389 px, so its end is cut off, and a person's form opens off center, against the right edge.

### For the owner to decide

README.md names each of these, so they aren't bugs, but each could hurt someone.

- **Should an empty home be able to host?** SPEC.md says "among the actual homes". Put one person at each of (100, 100), (700, 100) and (400, 600), and an empty Barn at (400, 270). The recommended host costs 1,166 km. A reunion at Barn costs 1,020 km, but Homes gives it no total to compare.
- **Should two homes at one address share cars?** With one person at Oak and one at Elm, both at (100, 100), a reunion elsewhere gives Oak 1 car and Elm 0. The note explains it, but if they drive separately, the plan is a car short.
- **Should a house that's drawn aside keep that offset when it's dragged?** With homes at (300, 300), (312, 306) and (296, 288), dragging the first 25 km west moved its address 61 km west. That applies to every year, so a past reunion there went from 344 to 556 km. Undo puts it back, until a reload.
- **Should a reunion count before it's held, or for someone who was entered after it?** In the ticket's family, a reunion recorded at Fir for 2030 already says "5 came" in that year, and changes its balances. Adding Flo, born at Oak in 2000, turns 2026's from 5 people and 1,900 km into 6 and 2,400 km, without asking whether she came.
- **Is room for 24 people enough?** It counts the dead too. With 24 people whose last year was 1950, nobody living can be added.
- **Should an unreadable family be harder to lose?** Under its notice, **Start my own** saves over it without asking. After a reload the notice is gone, and only the browser's tools can reach the text.
- **May names break mid-word on a phone?** At 360 px, People shows the sample's "Applega/rth" and "Millbroo/k". README.md allows that for People alone, but Homes also breaks "Southampton" and "Christchurch" at that width, and "Millbrook" at 320 px.

## 2027-01-09, a second look, at d69de70

Three small bugs: one in the person's form that can change the host, and two in what the page says. The rules gave no wrong figure, and I found no panic or slow case. The code hasn't changed since the review above, so its bug is still open.

### What I tried

I looked where that review didn't. All but the crowded map was on the built page, in Chromium.

- **Where the pots are,** against a separate model: 300 families, scattered, on a grid, almost on a line, in two far clusters or on a ring. Each pot's distance and direction from its nearest home, about 6,000 sways, the shifts in the lift report and who pulls on copper all agreed.
- **The crowded map,** through a test that isn't committed, with the project's measured sizes: 1,200 new families of 8 homes and 12 people present, in 12 years each, with and without someone lifted. Nothing overlapped or left the sheet, and each house and person was picked where it's drawn.
- **The person's form:** 70 random runs of adding, removing and retyping moves and last years, compared with what was saved. That found bug 1.
- **Other controls:** sorting each column, focus after a form, Play from 1958 to 2027 with a lift on the way, Escape and a right click during a drag, and a double click whose second half lands on **Remove** (it's ignored).
- **Files and storage:** a repeated id or reunion year, deep nesting, 60,000 stays, an empty file and random bytes are turned away. A byte order mark and CRLF are accepted. Blocked storage warns.
- **Screens and names:** dark mode, a small laptop, long forms on a phone held sideways, and broad, Hebrew and Arabic names.
- **The largest family, crowded into one district:** it opened in under a second.

### Bugs

1. **Adding or removing a move erases a mistyped last year, and the person is then saved as still here.**
   - Input: in the sample, edit Nell, whose last year is 2016. Type `217` for 2017 in **Last year present**, press **Remove move 1**, and then **Save**. **Add a move** does the same, and so does a new relative's form.
   - Right: the field keeps `217`, and Save is refused until it's corrected, as it is when no move is added or removed. Nobody said that she's still here. With `2017`, Millbrook still hosts in 2027, with 3,151 km in all.
   - Seen: the field goes blank, and Save is accepted. Nell has no last year, so she pulls in 2027, and the card says "Applegarth should host in 2027", with 3,438 km in all. There is a warning, at the foot of the window: "This page has changed, and your text may not have been saved. You had typed: “217”". It names neither the field nor what a blank there means. Undo brings her last year back, until a reload.
   - A mistyped first year or year of a move is erased too, but Save then asks for it.
2. **A Hebrew or Arabic name scrambles the figures on the host card.**
   - Input: in the ticket's family, rename Oak to `חיפה`, record a reunion there in 2026, and show that year.
   - Right: from the left, "By car to", the name, and then ": 2 cars, 800 km driven.", as the ticket has it.
   - Seen: from the left, "By car to 2 :", the name, and then "cars, 800 km driven." The reunion's line is likewise "Reunion at 5 :", the name, and "came". If the turn is for someone with such a name, its total can be drawn before that name, apart from its "km". The page's text is in the right order, so this shows only in a picture.
3. **A year or a place that's out of range is refused without giving the range.**
   - Input: add a person born in `1845`. Or record a reunion in `2101`, or put a home `700` km from the north.
   - Right: the messages that the program has for these, "Enter a year from 1850 to 2100." and "Enter a whole number from 0 to 600." Neither the forms nor Help give the range of years, so someone who enters an ancestor can't tell what's wrong.
   - Seen: only "This isn't valid."

### For the owner to decide

- **Should a swipe on a phone's map move a house?** The map doesn't scroll the page. At 412 px wide, a 105 px swipe up that began on Millbrook moved it 311 km north in every year, and that was saved with no message. Undo puts it back, until a reload.
- **Should namesakes be told apart in a reunion's form?** README.md allows two people with one name. **Who stayed away?** then lists "John" and "John", with no color or home, and marking the wrong one changes the balances and the cars.
