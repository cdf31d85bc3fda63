// The GPU. A browser may take it away, as after a long sleep, and then have none for a while.
import gpu
import ./downloads

// This is none while the page is still looking for one.
pub var has_gpu: Bool? = none

// A hidden tab has no frames, so a GPU may go and another come between one frame and the next.
pub var gpus_lost = 0

task find_gpu {
  loop {
    @has_gpu = await gpu.start()
    if @has_gpu == true {
      await gpu.lost()

      // The picture is still owed, so the next GPU makes it afresh.
      downloads.download.stop()
      @has_gpu = none
      @gpus_lost += 1
    }

    await sleep(2s)
  }
}
