// The prints. A mark never changes, so it's drawn just once, on a texture that then tints the
// paper.
import gpu
import graphics { Extent, RenderPass, Sampler, Texture }
import shading { Quad, Rgb, Vec2, smoothstep, sqrt, vec2, white }
import ../engine { Engine }
import ../physics/magnet { Magnet }
import ../physics/neighbors { columns, reach, rows }
import ../snapshot { PrintSummary }
import ../stains { Stain, Stains }
import ./camera { Camera, paper_size }
import ./slivers
import ./tracings { Tracing }

// The ink bleeds this far around a filing. With the filing's own size, that's still within `reach`.
const bleed: F32 = 1.7

// A print with many layers comes back over several frames, so that no one loop stalls the GPU.
const most_marks_in_a_frame = 32_000

// A picture of a print, which has the marks that `drawn` counts. A loop can't read the texture that
// it writes, so new marks go by way of `spare`. Both hold the square roots of the tints, which
// keeps thin lines from fading when the picture is shrunk. Pencil isn't a tint, so it's kept apart.
pub type Plate {
  pub readonly texture: Texture,
  spare: Texture,
  pub readonly tracing: Tracing? = none,
  drawn: PrintSummary? = none,
}

pub fn Plate.new(width: Extent, height: Extent) -> Plate {
  sampler = Sampler { repeats: false, most_mipmaps: 2 }
  Plate {
    texture: graphics.create_writable_texture(width, height, sampler: sampler),
    spare: graphics.create_writable_texture(width, height),
  }
}

pub fn Plate.is_of(self, print: PrintSummary) -> Bool { @drawn?.number == print.number }

pub fn Plate.has_all_of(self, print: PrintSummary) -> Bool { @drawn == print }

// A start on Save's copy of a sheet, if this plate is of that sheet and has no later mark.
pub fn Plate.copied_for(self, print: PrintSummary, original: Int) -> Plate? {
  drawn = try @drawn
  if drawn.number != original or drawn.mark_count > print.mark_count { return none }
  texture = @texture
  var plate = Plate(texture.width, texture.height)
  plate.texture.fill((x, y) => texture.load(x, y))
  plate.drawn = PrintSummary { ..drawn, number: print.number, drawing_count: 0 }
  plate
}

// Brings the plate up to date with a print.
pub fn Plate.catch_up(edit self, print: PrintSummary, source: Engine) {
  if not @is_of(print) or @drawn?.drawing_count != print.drawing_count {
    @tracing = if print.drawing_count > 0 {
      Tracing(engine.strokes_of(source, print.number))
    } else {
      none
    }
  }

  var done = 0
  if @drawn is some(drawn) and drawn.number == print.number {
    done = drawn.mark_count
  } else {
    @texture.fill((_, _) => white.opaque())
  }

  goal = min(print.mark_count, done + most_marks_in_a_frame)
  if done < goal { @soak_in(engine.stains_of(source, print.number, done, goal)) }
  @drawn = PrintSummary { ..print, mark_count: goal }
}

fn Plate.soak_in(self, fresh: Stains) {
  (texture, spare, texel) = (@texture, @spare, paper_size.x / F32(@texture.width))
  (all, starts) = (gpu.Buffer.of(fresh.all), gpu.Buffer.of(fresh.starts))
  (left, width) = pixels_around(fresh.all.map(stain => stain.sliver.x), texel, texture.width)
  (top, height) = pixels_around(fresh.all.map(stain => stain.sliver.y), texel, texture.height)
  spare.fill_part(left, top, width, height, (x, y) => {
    at = (vec2(F32(x), F32(y)) + 0.5) * texel
    (texture.load(x, y).rgb() * tint_at(at, all.items(), starts.items(), texel)).opaque()
  })

  texture.fill_part(left, top, width, height, (x, y) => spare.load(x, y))
}

// Along one axis, the first pixel that marks at these places could touch, and how many they span.
fn pixels_around(places: [F32], texel: F32, limit: Extent) -> (Size, Size) {
  (some(least), some(most)) = (places.min(), places.max()) else return (0, 0)
  first = ((least - reach) / texel).to_int_clamped(0, limit)
  (first, ((most + reach) / texel).to_int_clamped(first, limit) - first)
}

// The tint from all the stains in the nine cells around a place.
fn tint_at(at: Vec2, all: [Stain], starts: [u32], texel: F32) -> Rgb {
  column = (at.x / reach).to_int_clamped(0, columns - 3)
  row = (at.y / reach).to_int_clamped(0, rows - 3)
  var tint = white
  for down in 0..3 {
    cell = (row + down) * columns + column
    for index in starts[cell]..starts[cell + 3] { tint *= tint_of(all[index], at, texel) }
  }

  tint
}

// Ink is clear, so where two colors cross they make a third.
fn tint_of(stain: Stain, at: Vec2, texel: F32) -> Rgb {
  outside = slivers.distance_to(stain.sliver, at) - stain.wetness * 0.1
  core = smoothstep(texel * 0.7, texel * -0.7, outside) * (0.24 + stain.wetness * 0.72)
  halo = smoothstep(bleed, -0.5, outside) * (0.015 + stain.wetness * stain.wetness * 0.13)
  white.mix(stain.color.map(sqrt), max(core, halo))
}

pub fn draw(edit pass: RenderPass, camera: Camera, plate: Plate) {
  texture = plate.texture
  pass.draw_quads(
    gpu.Buffer.of([Quad.rectangle(paper_size / 2, paper_size, 0)]),
    :multiply,
    sheet => camera.place(sheet),
    (pixel, _) => pixel.sample_with_bias(texture, pixel.uv, -0.6)
      .rgb()
      .map(root => root * root)
      .opaque(),
  )
}

// `magnets` are those that show through the sheet.
pub fn draw_pencil(edit pass: RenderPass, camera: Camera, plate: Plate, magnets: [Magnet]) {
  if plate.tracing is some(tracing) { tracings.draw(edit pass, camera, tracing, magnets) }
}
