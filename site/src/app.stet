// The page.
import browser
import site
import ./session

const config = site.Config { wasm: ["site/src/engine"] }

view Page() {
  <main>
    <canvas
      role="img"
      aria-label="A sheet of paper on a bench, with magnets under it and iron filings on top"
      on.click={session.tap()}
      on.mount={await session.run(element)}
    ></canvas>
    if session.has_gpu == false {
      <p role="alert">"This page needs a browser that has WebGPU."</p>
    }
  </main>
}
