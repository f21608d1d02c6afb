// Runs in the page, and measures its elements in screenshots. Contrast is WCAG's ratio.
globalThis.pictures = {}

async function keepPicture(name, base64) {
  const png = Uint8Array.from(atob(base64), letter => letter.charCodeAt(0))
  const image = await createImageBitmap(new Blob([png]))
  const canvas = new OffscreenCanvas(image.width, image.height).getContext("2d")
  canvas.drawImage(image, 0, 0)
  pictures[name] = canvas.getImageData(0, 0, image.width, image.height)
}

function all(selector, text = "") {
  return [...document.querySelectorAll(selector)].filter(it => it.textContent.includes(text))
}

function pixelsOf(thing, { data, width } = pictures.shown) {
  const box = thing.getBoundingClientRect(), pixels = []
  for (let y = Math.round(box.top); y < Math.round(box.bottom); y++) {
    for (let x = Math.round(box.left); x < Math.round(box.right); x++) {
      const at = 4 * (y * width + x)
      pixels.push([data[at], data[at + 1], data[at + 2]])
    }
  }
  return pixels
}

function luminance(pixel) {
  const [red, green, blue] = pixel.map(
    level => level <= 10 ? level / 3294.6 : ((level / 255 + 0.055) / 1.055) ** 2.4)
  return 0.2126 * red + 0.7152 * green + 0.0722 * blue
}

function contrast(one, other) {
  return (Math.max(one, other) + 0.05) / (Math.min(one, other) + 0.05)
}

function isReadable(text) {
  const levels = [...new Set(pixelsOf(text).map(luminance))]
  return contrast(Math.min(...levels), Math.max(...levels)) >= 4.5
}

// Whether it's clearly different in the other picture, by at least a short line's worth of pixels.
function standsOut(element, other) {
  const without = pixelsOf(element, other), box = element.getBoundingClientRect()
  const changed = pixelsOf(element).filter(
    (pixel, at) => contrast(luminance(pixel), luminance(without[at])) >= 3)
  return changed.length >= Math.floor(Math.min(box.width, box.height))
}

function averageColor(element) {
  const pixels = pixelsOf(element)
  return [0, 1, 2].map(part => pixels.reduce((sum, pixel) => sum + pixel[part], 0) / pixels.length)
}

function differ(one, other) {
  return Math.hypot(...one.map((level, part) => level - other[part])) >= 35
}
