# Reviews

## 2027-01-08, at 595e691

Three bugs, all in Save. I found none in Take home, the filings, the shelf or the pencil.

### What I tried

I ran the built page in headless Chromium, on its software GPU and its real clock, where a picture takes two or three seconds to come. A real GPU would leave less time in which to hit these bugs. These all went right:

- Take home with the GPU's process crashed 0, 0.1 and 1 second after the press, and ten prints taken as fast as the keys go. Each print gave one picture.
- The shaker let go over the panel, and windows down to one pixel. In a test's tab, H pressed behind each dialog, and the controls at 1100 by 700 and on a phone.
- Through `stet eval`, 16,000 random commands from four pointers, the keys and the teacher. Nothing panicked, and the figures, the links and the limits held after each.
- About 14,000 field lines among one to six magnets. Each ended at the paper's edge, or where the field was all but gone.
- Pour back and Spray all, on a full paper, over each arrangement with two more magnets. Neither left a filing.

### Bugs, worst first

**1. If the GPU goes while Save is making a picture, Save stops working for good.**

- Input: Start over, and press D. Press Save, and half a second later crash the GPU's process (DevTools' `Browser.crashGpuProcess`, with Chromium started with `--disable-gpu-process-crash-limit` and `--disable-domain-blocking-for-3d-apis`). Wait for the GPU to come back, and press Save again.
- Right: a picture for the later press at least, and for the first too, as with a Save that's pressed while the GPU is away. README.md says that Save gives a picture of the sheet, and tells people to use it to keep one.
- Seen, in both of two runs: no picture came for that press or for any later one, and the page said nothing. Start over didn't cure it. That leaves a reload, which throws the prints away. Take home still worked, and so did Save after a crash with no Save under way.

**2. A Save is dropped if the last one's picture hasn't come yet, even when it's for another print.**

- Input: Start over, and press D, N, R and D, so that one print hangs and a different one is on the bench. Press Save. Half a second later fetch the hung print, and half a second after that press Save.
- Right: two pictures, one of each print. This is how a teacher would save a whole shelf before starting over.
- Seen, in both of two runs: only the first print's picture. The button stayed enabled, and the page said nothing.

**3. Save and then New sheet gives a picture of the blank sheet.**

- Input: with a print on the bench, press Save and then N before the next frame. A thick print that has just been fetched allows up to ten frames. In app.tests: `tab = fetch_thick_print(9); tab.click("Save"); tab.press("n"); expect_downloads(tab, 1)`.
- Right: a picture of the print, which was on the bench at the press. README.md says that Save gives "the sheet on the bench, with its whole print", and Save and then H does give it.
- Seen, both ways: one picture, with none of the print in it. The print itself was hung.

### For the owner to decide

- **A print is lost if the browser refuses its download.** With downloads denied, as a school's computer may have them, Take home cleared the bench, no file came, and the page said nothing. It then reloaded without asking. Canceling a "Save as" box should do the same. A page can't tell that this has happened, so should the last print to go home be kept, in case it's wanted again?
- **A class of thirty runs out of filings.** Each pupil sprinkled the whole sheet, sprayed it and took it home. Twenty got a full print, and the last eight got nothing. If the teacher is first left to demonstrate for four minutes, as happens when the page is opened before the class comes in, ten get a full print and eighteen get nothing. Only Start over fills the shaker again, and it throws away the shelf. This follows from SPEC.md's count, but Take home was asked for so that thirty could each have a print.
- **On a phone, a notice covers half of the line that says the shelf is full,** for its five seconds. To see it, press Trace twice on a full shelf.
