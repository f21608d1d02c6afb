// Runs in the page, and measures its elements in screenshots. Contrast is WCAG's ratio.
globalThis.pictures = {}

async function keepPicture(name, base64) {
  const png = Uint8Array.from(atob(base64), letter => letter.charCodeAt(0))
  const image = await createImageBitmap(new Blob([png]))
  const canvas = new OffscreenCanvas(image.width, image.height).getContext("2d")
  canvas.drawImage(image, 0, 0)
  pictures[name] = canvas.getImageData(0, 0, image.width, image.height)
}

function all(selector, text = "") {
  return [...document.querySelectorAll(selector)].filter(it => it.textContent.includes(text))
}

function pixelsOf(thing, { data, width } = pictures.shown) {
  const box = thing.getBoundingClientRect(), pixels = []
  for (let y = Math.round(box.top); y < Math.round(box.bottom); y++) {
    for (let x = Math.round(box.left); x < Math.round(box.right); x++) {
      const at = 4 * (y * width + x)
      pixels.push([data[at], data[at + 1], data[at + 2]])
    }
  }
  return pixels
}

function luminance(pixel) {
  const [red, green, blue] = pixel.map(
    level => level <= 10 ? level / 3294.6 : ((level / 255 + 0.055) / 1.055) ** 2.4)
  return 0.2126 * red + 0.7152 * green + 0.0722 * blue
}

function contrast(one, other) {
  return (Math.max(one, other) + 0.05) / (Math.min(one, other) + 0.05)
}

function isReadable(text) {
  const levels = [...new Set(pixelsOf(text).map(luminance))]
  return contrast(Math.min(...levels), Math.max(...levels)) >= 4.5
}

// Whether it's clearly different in the other picture, by at least a short line's worth of pixels.
function standsOut(element, other) {
  const without = pixelsOf(element, other), box = element.getBoundingClientRect()
  const changed = pixelsOf(element).filter(
    (pixel, at) => contrast(luminance(pixel), luminance(without[at])) >= 3)
  return changed.length >= Math.floor(Math.min(box.width, box.height))
}

function averageColor(element) {
  const pixels = pixelsOf(element)
  return [0, 1, 2].map(part => pixels.reduce((sum, pixel) => sum + pixel[part], 0) / pixels.length)
}

function differ(one, other) {
  return Math.hypot(...one.map((level, part) => level - other[part])) >= 35
}

// This leaves out what's scrolled away, behind a dialog or too small to judge.
function isOnShow(thing, element = thing) {
  const { x, y, width, height } = thing.getBoundingClientRect()
  return Math.min(width, height) >= 1 && Math.max(width, height) >= 3
    && document.elementsFromPoint(x + width / 2, y + height / 2).includes(element)
}

function describe(element) {
  const place = element.closest("section, dialog")?.ariaLabel ?? "The page"
  const path = [element.parentElement, element].map(
    it => [it.localName, ...it.classList].join("."))
  return `${place}: ${path.join(" > ")}`
}

// A mark is whatever is painted in the usual colors and isn't text or a control, so a new chart's
// are found too. A histogram's bar has its figure inside it.
function findMarks() {
  return all("main *").filter(element => {
    const style = getComputedStyle(element)
    const isPainted = element.matches("rect")
      || style.backgroundColor != "rgba(0, 0, 0, 0)" || style.boxShadow != "none"
    return isPainted && (element.matches("i") || element.textContent == "")
      && !element.matches("button, input, select") && isOnShow(element)
  })
}

function findTexts() {
  const walker = document.createTreeWalker(document.body, NodeFilter.SHOW_TEXT), texts = []
  while (walker.nextNode()) {
    const range = new Range(), parent = walker.currentNode.parentElement
    range.selectNode(walker.currentNode)
    const hasWords = /[\p{L}\d]/u.test(range.toString())
    if (hasWords && !parent.closest(":disabled") && isOnShow(range, parent)) texts.push(range)
  }
  return texts
}

// The largest mark of each kind, paired with each other kind in its panel that looks different.
function findUnlikePairs(marks) {
  const area = mark => pixelsOf(mark).length
  const byArea = marks.filter(area).toSorted((one, other) => area(one) - area(other))
  const kinds = [...new Map(byArea.map(mark => [describe(mark), mark])).values()]
  const family = mark => describe(mark).split(" > ")[0] + mark.localName
  return kinds.flatMap((one, at) => kinds.slice(at + 1)
    .filter(other => family(one) == family(other) && differ(averageColor(one), averageColor(other)))
    .map(other => [one, other]))
}

const selected = "[aria-pressed=true], [aria-current=page], .brushed"

// Returns a function that selects it all again.
function unselect(elements) {
  const attributes = elements.map(it => [...it.attributes].map(({ name, value }) => [name, value]))
  for (const element of elements) {
    if (element.ariaPressed) element.ariaPressed = "false"
    element.ariaCurrent = null
    element.classList.remove("brushed")
  }
  return () => elements.forEach(
    (element, at) => attributes[at].forEach(pair => element.setAttribute(...pair)))
}
