# Reviews

## 2027-01-08, at 595e691

Three bugs, all in Save. I found none in Take home, the filings, the shelf or the pencil.

### What I tried

I ran the built page in headless Chromium, on its software GPU and its real clock, where a picture takes two or three seconds to come. A real GPU would leave less time in which to hit these bugs. These all went right:

- Take home with the GPU's process crashed 0, 0.1 and 1 second after the press, and ten prints taken as fast as the keys go. Each print gave one picture.
- The shaker let go over the panel, and windows down to one pixel. In a test's tab, H pressed behind each dialog, and the controls at 1100 by 700 and on a phone.
- Through `stet eval`, 16,000 random commands from four pointers, the keys and the teacher. Nothing panicked, and the figures, the links and the limits held after each.
- About 14,000 field lines among one to six magnets. Each ended at the paper's edge, or where the field was all but gone.
- Pour back and Spray all, on a full paper, over each arrangement with two more magnets. Neither left a filing.

### Bugs, worst first

**1. If the GPU goes while Save is making a picture, Save stops working for good.**

- Input: Start over, and press D. Press Save, and half a second later crash the GPU's process (DevTools' `Browser.crashGpuProcess`, with Chromium started with `--disable-gpu-process-crash-limit` and `--disable-domain-blocking-for-3d-apis`). Wait for the GPU to come back, and press Save again.
- Right: a picture for the later press at least, and for the first too, as with a Save that's pressed while the GPU is away. README.md says that Save gives a picture of the sheet, and tells people to use it to keep one.
- Seen, in both of two runs: no picture came for that press or for any later one, and the page said nothing. Start over didn't cure it. That leaves a reload, which throws the prints away. Take home still worked, and so did Save after a crash with no Save under way.

**2. A Save is dropped if the last one's picture hasn't come yet, even when it's for another print.**

- Input: Start over, and press D, N, R and D, so that one print hangs and a different one is on the bench. Press Save. Half a second later fetch the hung print, and half a second after that press Save.
- Right: two pictures, one of each print. This is how a teacher would save a whole shelf before starting over.
- Seen, in both of two runs: only the first print's picture. The button stayed enabled, and the page said nothing.

**3. Save and then New sheet gives a picture of the blank sheet.**

- Input: with a print on the bench, press Save and then N before the next frame. A thick print that has just been fetched allows up to ten frames. In app.tests: `tab = fetch_thick_print(9); tab.click("Save"); tab.press("n"); expect_downloads(tab, 1)`.
- Right: a picture of the print, which was on the bench at the press. README.md says that Save gives "the sheet on the bench, with its whole print", and Save and then H does give it.
- Seen, both ways: one picture, with none of the print in it. The print itself was hung.

### For the owner to decide

- **A print is lost if the browser refuses its download.** With downloads denied, as a school's computer may have them, Take home cleared the bench, no file came, and the page said nothing. It then reloaded without asking. Canceling a "Save as" box should do the same. A page can't tell that this has happened, so should the last print to go home be kept, in case it's wanted again?
- **A class of thirty runs out of filings.** Each pupil sprinkled the whole sheet, sprayed it and took it home. Twenty got a full print, and the last eight got nothing. If the teacher is first left to demonstrate for four minutes, as happens when the page is opened before the class comes in, ten get a full print and eighteen get nothing. Only Start over fills the shaker again, and it throws away the shelf. This follows from SPEC.md's count, but Take home was asked for so that thirty could each have a print.
- **On a phone, a notice covers half of the line that says the shelf is full,** for its five seconds. To see it, press Trace twice on a full shelf.

## 2027-01-08, a second look, at 664787a

Four more bugs. The first two spray ink where nobody wanted it, and the other two are slight. I didn't try the three in Save again, and no code has changed since they were found.

### What I tried

I looked where the first review didn't: at held keys, interrupted presses, the teacher taking over, memory, and leaving and coming back. I ran the built page in headless Chromium, on its software GPU, with the mouse, keys and fingers sent through DevTools. These all went right:

- The Keys dialog opened under a held mouse or finger, both mouse buttons at once, Caps Lock, and a key pressed just after the focused button was disabled.
- Refusing to leave twice running, a tab that's frozen and thawed, and windows of 9000 by 400 and 7680 by 4320. No print was lost. Leaving and pressing Back brought the lesson back, and it still worked.
- Memory leveled off over thirty prints taken home one after another, which gave thirty pictures. It stayed about level through three minutes under the lens.
- A sprayed print's picture was the same after it had been hung and fetched, to within 1 in 255.
- README.md's figures for one bar's field matched a sum of my own.

### Bugs, worst first

**1. The spray stays on if the mouse is let go while the browser asks about leaving.**

- Input: Start over, press D and S, and wait for the sweep. Choose Rose, and hold the mouse down on the paper. Reload, as another pupil might with F5. Let go of the mouse while the browser is asking, choose to stay, and move the mouse across the paper with no button down.
- Right: no more ink. Nobody is pressing, and they chose to stay so as to keep the print.
- Seen: the spray followed the mouse, and left a stripe of 2,500 marks across the print, for good. In another run the Shaker stuck in the same way. Picking up the Hand didn't stop it, and only another press on the canvas did. A finger doesn't stick.

**2. A spray that's held down with U runs on over a print that's fetched.**

- Input: Start over, press D and N, and then S, and wait for the sweep. Choose Rose, and hold U down so that it repeats. Meanwhile click the hung print, as a second pupil might.
- Right: the fetched print is untouched. README.md says "All spraying stops when another sheet comes to the bench", and lists "A spray stays with its sheet" among the proved rules. A spray that's held by a finger does stop.
- Seen: 141 rose marks on the fetched print, at its bottom edge, above where it had hung. With the filings sprinkled thickly there by hand, two more runs gave about 370 and 390.

**3. Pour back and then Watch the teacher gives a demonstration with no filings.**

- Input: on the first screen, with the teacher stood back, press Pour back. Within 0.9 seconds, press Watch the teacher.
- Right: the teacher sprinkles first, as on any bare sheet.
- Seen, in the page and through `stet eval`: for 18 seconds the teacher tapped and sprayed an empty sheet, saying "whiskers bridge the gap between them" and "A spray of fixative prints the pattern for good". The next round was sprinkled.

**4. A tap after Take home shows in a picture that's still waiting its turn.**

- Input: hang one print, and have another on the bench under settled filings. Save that one. Fetch the hung print and press H, then fetch the saved one and press H and T, before the first H's picture has come.
- Right: the very picture that Save gave, "with the loose filings as they lay at the press". Without the T it is, pixel for pixel.
- Seen: the filings were in the right places, but hopping, with long blurred shadows. About 420,000 pixels differed by more than 8 in 255. The print itself was whole.

### For the owner to decide

- **A full shelf hides nearly all of each print.** With twenty traced bars hung, nineteen looked like blank paper. To find their own, a pupil has to fetch them one by one, and each fetch changes the order.
- **A double click on a hung print can spray it.** The Spray is still in hand after making a print. If the first click leaves that place on the shelf empty, the second sprays the bottom of the fetched print. Near the top of the hung print, it added 34 marks.
- **Start over gives no sign that it's waiting for pictures.** I took three prints home and chose New lesson. The old lesson went on for two seconds, and a print that I made and hung in that time was then thrown away.
- **No button works while a finger is on the paper,** in Chromium's touch emulation. So on a shared screen, one pupil who's holding a tool keeps the others from the panel.
- **With forced colors,** as in Windows' high contrast, the four inks that aren't chosen are blank circles. **With a Cyrillic layout,** the key for Trace did nothing. **At 320 by 568,** the line about a full shelf covers most of the shelf.
