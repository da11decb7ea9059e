// The streets and low roofs far below. They're painted once, on a tile that repeats.
import browser
import random { Rng }
import ../rules/vector { Vector }
import ./camera { Camera }
import ./pen { Color, Pen, fill_circle, glow, gold }

const block_size = 72.0
const blocks_across = 14
const street_width = 13.0
const tile_size = block_size * F64(blocks_across)
const tile_pixels = 1536

const roof_colors = ["#232850", "#282c58", "#2d2f5e", "#20264a", "#333264", "#252d55"]

pub fn make_streets() -> CanvasPattern? {
  tile = document.create_element("canvas").as<HTMLCanvasElement>() else panic("it's a canvas")
  tile.width = tile_pixels
  tile.height = tile_pixels
  pen = try tile.get_context("2d")
  pen.scale(F64(tile_pixels) / tile_size, F64(tile_pixels) / tile_size)
  pen.fill_style = "#141733"
  pen.fill_rect(0, 0, tile_size, tile_size)

  var rng = random.new(40)
  for row in 0..blocks_across {
    for column in 0..blocks_across {
      corner = Vector { x: F64(column), y: F64(row) } * block_size
      draw_street_lamps(pen, corner, column % 5 == 1, row % 4 == 2, edit rng)
      inside = corner + Vector { x: street_width, y: street_width }
      if rng.chance(0.07) {
        draw_park(pen, inside, edit rng)
      } else {
        draw_block(pen, inside, edit rng)
      }
    }
  }

  pen.create_pattern(tile, "repeat")
}

// Lights the streets along a block's west and north sides. An avenue is brighter than the rest.
fn draw_street_lamps(
  pen: Pen,
  corner: Vector,
  is_west_avenue: Bool,
  is_north_avenue: Bool,
  edit rng: Rng,
) {
  pen.fill_style = Color(0xff9a52).css(0.13)
  if is_west_avenue {
    pen.fill_rect(corner.x + 2.0, corner.y, street_width - 4.0, block_size)
  }

  if is_north_avenue {
    pen.fill_rect(corner.x, corner.y + 2.0, block_size, street_width - 4.0)
  }

  for step in 0..6 {
    along = street_width / 2.0 + F64(step) * block_size / 6.0
    if is_west_avenue or rng.chance(0.14) {
      draw_lamp(pen, corner + Vector { x: street_width / 2.0, y: along })
    }

    if is_north_avenue or rng.chance(0.14) {
      draw_lamp(pen, corner + Vector { x: along, y: street_width / 2.0 })
    }
  }
}

fn draw_lamp(pen: Pen, position: Vector) {
  glow(pen, position, 5.5, Color(0xff9a52), 0.2)
  fill_circle(pen, position, 0.8, gold.css(0.5))
}

fn draw_park(pen: Pen, corner: Vector, edit rng: Rng) {
  side = block_size - street_width
  pen.fill_style = "#172a3e"
  pen.fill_rect(corner.x, corner.y, side, side)
  for _ in 0..26 {
    tree = corner
      + Vector { x: 6.0 + rng.float() * (side - 12.0), y: 6.0 + rng.float() * (side - 12.0) }
    fill_circle(
      pen,
      tree,
      3.0 + rng.float() * 3.0,
      if rng.chance(0.5) { "#1d3a4c" } else { "#224454" },
    )
  }
}

// A block has two rows of two buildings, of uneven sizes.
fn draw_block(pen: Pen, corner: Vector, edit rng: Rng) {
  side = block_size - street_width
  first_depth = side * (0.35 + 0.3 * rng.float())
  for (top, depth) in [(0.0, first_depth), (first_depth, side - first_depth)] {
    first_width = side * (0.3 + 0.4 * rng.float())
    for (left, width) in [(0.0, first_width), (first_width, side - first_width)] {
      draw_building(pen, corner + Vector { x: left, y: top }, width - 1.5, depth - 1.5, edit rng)
    }
  }
}

fn draw_building(pen: Pen, corner: Vector, width: F64, depth: F64, edit rng: Rng) {
  wall = 3.0 + rng.float() * 5.0
  pen.fill_style = "#191c3e"
  pen.fill_rect(corner.x, corner.y, width, depth)
  pen.fill_style = roof_colors[rng.below(roof_colors.size)]
  pen.fill_rect(corner.x, corner.y, width, depth - wall)
  pen.fill_style = "rgb(255 255 255 / 0.04)"
  pen.fill_rect(corner.x + 2.0 + rng.float() * (width - 10.0), corner.y + 2.5, 6, 4)

  pen.fill_style = gold.css(0.4)
  for _ in 0..rng.below(4) {
    pen.fill_rect(
      corner.x + 1.0 + rng.float() * (width - 4.0),
      corner.y + depth - wall / 2.0 - 0.6,
      1.8,
      1.2,
    )
  }
}

pub fn draw_streets(pen: Pen, camera: Camera, streets: CanvasPattern) {
  scale = camera.street_scale()
  origin = camera.at_level(Vector {}, scale)
  unit = scale * tile_size / F64(tile_pixels)
  (corner, size) = ((camera.to_world(Vector {}) - origin) / unit, camera.size / camera.zoom / unit)
  pen.save()
  pen.transform(unit, 0, 0, unit, origin.x, origin.y)
  pen.fill_style = streets
  pen.fill_rect(corner.x - 4.0, corner.y - 4.0, size.x + 8.0, size.y + 8.0)
  pen.restore()
}
