// Tells what a pixel shows by its color.
import test_tabs { TestColor }

pub fn brightness(color: TestColor) -> Int { (color.r * 3 + color.g * 6 + color.b) / 10 }

pub fn is_red(color: TestColor) -> Bool { color.r > color.g + 35 and color.r > color.b + 35 }

pub fn is_blue(color: TestColor) -> Bool { color.b > color.r + 25 and color.b > color.g + 15 }

pub fn is_jade(color: TestColor) -> Bool { color.g > color.r + 40 and color.g > color.b }

pub fn is_gold(color: TestColor) -> Bool {
  color.r > 170 and color.g > 130 and color.b < color.g - 50
}

pub fn is_inked(color: TestColor) -> Bool {
  brightest = max(color.r, max(color.g, color.b))
  brightest > 120 and brightest - min(color.r, min(color.g, color.b)) > 45
}

pub fn is_iron(color: TestColor) -> Bool { color.r < 150 and (color.r - color.b).abs() < 20 }

pub fn is_paper(color: TestColor) -> Bool {
  color.r > 215 and color.g > 210 and 195 < color.b < color.r
}

pub fn is_bare(color: TestColor) -> Bool { color.a == 255 and color.r >= color.g > color.b > 185 }

pub fn is_wood(color: TestColor) -> Bool { 110 > color.r > color.g > color.b > 5 }

pub fn is_needle(color: TestColor) -> Bool { is_red(color) and brightness(color) < 110 }

pub fn is_blue_pencil(color: TestColor) -> Bool { is_blue(color) and brightness(color) < 110 }
