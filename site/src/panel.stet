// The controls beside the bench.
import icons { Icon }
import widgets/dialog
import ./arrangements { Arrangement }
import ./keys { KeysButton }
import ./physics/magnet { Shape }
import ./rules/paper
import ./rules/print { Ink }
import ./session
import ./tools { Tool }

pub view Panel() {
  <aside>
    <h1>"Filings on Paper"</h1>
    <Tools/>
    <WholeSheet/>
    <Magnets/>
    <Figures/>
    <Extras/>
  </aside>
}

view Tools() {
  <section aria-label="Tools">
    <div class="tools">
      <ToolButton tool={:hand}><Icon name={icons.hand}/>"Hand"</ToolButton>
      <ToolButton tool={:shaker}><Icon name={icons.grip}/>"Shaker"</ToolButton>
      <ToolButton tool={:spray}><Icon name={icons.spray_can}/>"Spray"</ToolButton>
      <ToolButton tool={:lens}><Icon name={icons.search}/>"Lens"</ToolButton>
      <ToolButton tool={:compass}><Icon name={icons.compass}/>"Compass"</ToolButton>
    </div>
    <div class="inks" role="group" aria-label="Color of the spray and the pencil">
      for ink in Ink.all { <InkButton ink={ink}/> }
    </div>
    <div class="plotting">
      <button on.click={session.send(:trace)}><Icon name={icons.pencil}/>"Trace"</button>
      <button on.click={session.send(:put_away_compasses)}>"Put compasses away"</button>
    </div>
  </section>
}

view ToolButton(tool: Tool, children: view()) {
  <button aria-pressed={session.status.tool == tool} on.click={session.send(:pick_up(tool))}>
    children()
  </button>
}

view InkButton(ink: Ink) {
  <button
    class="plain"
    aria-label={ink.label}
    aria-pressed={session.status.ink == ink}
    style.background-color="rgb({ink.color >> 16} {(ink.color >> 8) & 255} {ink.color & 255})"
    on.click={session.send(:pick_up_ink(ink))}
  ></button>
}

view WholeSheet() {
  live is_bare = session.status.tally.on_paper == 0

  <section>
    <h2>"The whole sheet"</h2>
    <button class="primary" on.click={session.send(:tap(paper.center))}>"Tap the paper"</button>
    <div class="pairs">
      <button disabled={not session.status.can_sprinkle} on.click={session.send(:sweep(:shaker))}>
        "Sprinkle all"
      </button>
      <button disabled={@is_bare} on.click={session.send(:sweep(:spray))}>"Spray all"</button>
    </div>
    <div class="clearing">
      <button disabled={@is_bare} on.click={session.send(:pour_back)}>"Pour back"</button>
      <button disabled={not session.status.can_hang} on.click={session.send(:new_sheet)}>
        "New sheet"
      </button>
      <button disabled={not session.status.can_take_home} on.click={session.send(:take_home)}>
        "Take home"
      </button>
    </div>
  </section>
}

view Magnets() {
  <section>
    <h2>"Magnets"</h2>
    <div class="triples">
      for one in Arrangement.all {
        <button
          aria-pressed={session.status.arrangement == one}
          on.click={session.send(:arrange(one.magnets()))}
        >
          {one.label}
        </button>
      }
    </div>
    <div class="minor">
      <AddMagnet shape={:bar}/>
      <AddMagnet shape={:horseshoe}/>
      <button class="ghost" aria-label="Clear the magnets" on.click={session.send(:arrange([]))}>
        <Icon name={icons.x}/>"clear"
      </button>
    </div>
  </section>
}

view AddMagnet(shape: Shape) {
  <button
    class="ghost"
    aria-label="Add a {shape.name}"
    disabled={not session.status.can_add_magnet}
    on.click={session.send(:add_magnet(shape))}
  >
    <Icon name={icons.plus}/>{shape.name}
  </button>
}

view Figures() {
  live tally = session.status.tally

  <section class="figures">
    <h2>"Where the filings are"</h2>
    <div class="shares" aria-hidden="true">
      <span class="in-shaker" style.flex-grow="{@tally.in_shaker}"></span>
      <span class="on-paper" style.flex-grow="{@tally.on_paper}"></span>
      <span class="in-prints" style.flex-grow="{@tally.in_prints}"></span>
    </div>
    <dl>
      <div class="in-shaker"><dt>"In the shaker"</dt><dd>{@tally.in_shaker.with_commas()}</dd></div>
      <div class="on-paper"><dt>"On the paper"</dt><dd>{@tally.on_paper.with_commas()}</dd></div>
      <div class="in-prints">
        <dt>"Fixed in prints"</dt><dd>{@tally.in_prints.with_commas()}</dd>
      </div>
      <div class="total"><dt>"Altogether"</dt><dd>{@tally.total().with_commas()}</dd></div>
    </dl>
  </section>
}

view Extras() {
  live is_watching = session.status.has_teacher

  <section class="extras">
    <button on.click={session.send(if @is_watching { :pick_up(:hand) } else { :demonstrate })}>
      <Icon name={if @is_watching { icons.pause } else { icons.play }}/>
      if @is_watching { "Let me try" } else { "Watch the teacher" }
    </button>
    <div class="minor">
      <button class="ghost" on.click={session.send(:save)}>
        <Icon name={icons.download}/>"Save"
      </button>
      <KeysButton/>
      <button class="ghost" on.click={ask_to_start_over()}>
        <Icon name={icons.rotate_ccw}/>"Start over"
      </button>
    </div>
    <dialog.ConfirmDialog/>
  </section>
}

action ask_to_start_over() {
  skip if running

  detail = "You get a full shaker and a clean sheet, and your prints are thrown away."
  if await dialog.confirm(
    "Start a new lesson?",
    detail: detail,
    accept: "New lesson",
    is_destructive: true,
  ) {
    session.start_over()
  }
}
