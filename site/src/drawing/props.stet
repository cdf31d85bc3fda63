// The shaker and the can of fixative, and the specks that stream from them to the paper.
import gpu
import graphics { RenderPass }
import math { tau }
import shading {
  Quad, Rgb, Rgba, Vec2, direction, fract, gray, noise, random, rgb, saturate, sin, smoothstep,
  sqrt, srgb, vec2,
}
import ../snapshot { Snapshot }
import ../tools { Held, Tool }
import ./camera { Camera }
import ./shapes

const steel = rgb(0.42, 0.44, 0.48)

// `target` is the place on the paper that it's aimed at, and `axis` runs from its mouth to its
// base.
data Prop { tool: Tool, target: Vec2, radius: F32, mouth: Vec2, axis: Vec2, ink: Rgb }

// Something small on its way from a prop's mouth to the paper.
data Speck { quad: Quad, color: Rgba }

pub fn draw(edit pass: RenderPass, camera: Camera, snapshot: Snapshot) {
  var props = List<Prop>(), specks = List<Speck>()
  for held in snapshot.held {
    if held.tool is :lens | :compass { continue }
    prop = Prop.of(held, snapshot.time, camera)
    props.push(prop)
    if held.is_working {
      specks.append(List.filled_by(260, k => prop.speck(k, snapshot.time)))
    }
  }

  pass.draw_quads(
    gpu.Buffer.of(specks),
    :alpha,
    speck => camera.place(speck.quad),
    (pixel, speck) => {
      speck.color.rgb().with_alpha(speck.color.a * smoothstep(0.5, 0.1, (pixel.uv - 0.5).length()))
    },
  )

  fullness = F32(snapshot.status.tally.in_shaker) / F32(snapshot.status.tally.total())
  pass.draw_quads(
    gpu.Buffer.of(props),
    :alpha,
    prop => camera.place(Quad.stroke(prop.mouth, prop.mouth + prop.axis * 40, 26)),
    (pixel, prop) => prop.color_at(camera.under(pixel), camera, fullness),
  )
}

// A prop is held up and to the right, so that it doesn't hide its work.
fn Prop.of(held: Held, time: F64, camera: Camera) -> Prop {
  shake: F32 = if held.is_working and held.tool == :shaker { F32((time * 30.0).sin()) } else { 0 }
  axis = camera.to_bench(direction(shake * 0.06 - 0.75))
  Prop {
    tool: held.tool,
    target: held.at.to_f32(),
    mouth: held.at.to_f32() + axis * (20 + shake * 1.5),
    radius: F32(held.radius),
    axis,
    ink: srgb(held.ink.color),
  }
}

fn Prop.speck(self, number: Int, time: F64) -> Speck {
  trips = time * 3.5 + random(number)
  (progress, seed) = (F32(trips - trips.floor()), (trips.to_int_clamped() * 1000 + number) * 2)
  landing = @target + direction(random(seed) * tau) * (sqrt(random(seed + 1)) * @radius)
  at = @mouth.mix(landing, progress)
  if @tool == :spray {
    // Most specks are fine droplets, and the rest are puffs of mist.
    (radius, opacity): (F32, F32) = if number % 4 == 0 {
      (2 + progress * 11, 0.14)
    } else {
      (0.45, 1)
    }

    return Speck {
      quad: Quad.square(at, radius),
      color: @ink.with_alpha(opacity * sqrt(1 - progress)),
    }
  }

  Speck {
    quad: Quad.rectangle(at, vec2(2.6, 0.7) * (1.5 - progress * 0.5), F32(number) + progress * 3),
    color: gray(0.01).opaque(),
  }
}

fn Prop.color_at(self, at: Vec2, camera: Camera, fullness: F32) -> Rgba {
  local = @to_local(at)
  coverage = camera.coverage(@outline(local))
  shadow = smoothstep(4, -4, @outline(@to_local(at - camera.shadow() * 9))) * 0.45
  color = if @tool == :spray { can_color(local, @ink) } else { shaker_color(local, fullness) }
  (color * coverage).with_alpha(max(coverage, shadow))
}

// In a prop's own frame, x runs from its mouth to its base.
fn Prop.to_local(self, at: Vec2) -> Vec2 { shapes.unrotate(at - @mouth, @axis) }

fn Prop.outline(self, local: Vec2) -> F32 {
  if @tool == :spray { can_outline(local) } else { shaker_outline(local) }
}

fn can_outline(local: Vec2) -> F32 {
  nozzle = shapes.to_box(local - vec2(3, 0), vec2(3, 2.2), 0.8)
  shoulder = (local - vec2(12, 0)).length() - 7.5
  min(min(nozzle, shoulder), shapes.to_box(local - vec2(27, 0), vec2(17, 8.5), 1))
}

fn can_color(local: Vec2, ink: Rgb) -> Rgb {
  if local.x < 4.6 { return rounded(ink, local.y / 2.2) }
  label = if 22 < local.x < 31 { rgb(0.85, 0.8, 0.7) } else { ink }
  rounded(if 11.5 < local.x < 42.5 { label } else { steel }, local.y / 8.5)
}

fn shaker_outline(local: Vec2) -> F32 {
  cap = shapes.to_box(local - vec2(6, 0), vec2(6, 7.5), 3.5)
  min(cap, shapes.to_box(local - vec2(23, 0), vec2(15, 10), 4))
}

// The shaker is a glass jar with a steel cap. It's upside down, so the iron lies against the cap.
fn shaker_color(local: Vec2, fullness: F32) -> Rgb {
  if local.x < 8.3 {
    knurling = smoothstep(4.5, 5, local.x) * sin(local.y * 5) * 0.1
    return rounded(steel + knurling, local.y / 7.5)
  }

  level = 8 + fullness * (25 + local.y * 0.3)
  is_iron = local.x < level and shaker_outline(local) < -1
  rounded(
    if is_iron { gray(0.01 + noise(local * 1.8).powi(4) * 0.2) } else { rgb(0.5, 0.62, 0.62) },
    local.y / 10,
  )
}

// Lights a cylinder, where `across` runs from -1 on the lamp's side to 1 on the other.
fn rounded(color: Rgb, across: F32) -> Rgb {
  lit = 0.3 + sqrt(saturate(1 - across * across)) * 0.65 - across * 0.2
  color * lit + smoothstep(0.2, 0.02, (across + 0.5).abs()) * 0.35
}
