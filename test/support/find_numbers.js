// Lists the numbers on the stage, each with what the browser has painted just under it.
(() => {
  // A hit test can't see inside a <use>, so this works on a copy that has its drawings written out.
  // All that comes before the last mist has faded into the sky.
  const stage = document.querySelector('.stage').cloneNode(true)
  for (const faded of stage.querySelectorAll(':has(~ .mist)')) faded.remove()
  stage.style.cssText = 'position: fixed; inset: 0; z-index: 2'
  document.body.append(stage)
  for (const use of stage.querySelectorAll('use')) {
    const drawing = document.querySelector(use.getAttribute('href')).cloneNode(true)
    drawing.setAttribute('transform', use.getAttribute('transform') ?? '')
    const { strokeLinecap, strokeLinejoin } = getComputedStyle(use)
    Object.assign(drawing.style, { strokeLinecap, strokeLinejoin })
    use.replaceWith(drawing)
  }

  const hands = [...stage.querySelectorAll('.hand')], [hand] = hands
  const solid = ':not(.crease, .nail, .glint, .sunburst)'
  for (const part of hands.flatMap(it => [...it.querySelectorAll(solid)])) {
    part.style.pointerEvents = 'painted'
  }

  const onScreen = (element, point = {}) =>
    DOMPoint.fromPoint(point).matrixTransform(element.getScreenCTM())
  const along = (path, share) => onScreen(path, path.getPointAtLength(share * path.getTotalLength()))
  const distance = (a, b) => Math.hypot(a.x - b.x, a.y - b.y)
  const least = (items, measure) => items.toSorted((a, b) => measure(a) - measure(b))[0]

  // A finger is known by the little hand on its tip.
  const littleHands = hands.filter(it => it.dataset.depth - hand.dataset.depth === 1)
  const fingerOf = path =>
    least(littleHands, it => distance(onScreen(it), along(path, 1))).dataset.finger

  // A treasure is worn at a finger's middle, or just short of its tip.
  const treasure = hand.querySelector('.trinket')
  const wearer = treasure && fingerOf(least([...hand.querySelectorAll('.finger')], path =>
    Math.min(...[0.5, 0.95].map(share => distance(onScreen(treasure), along(path, share))))))

  function paintedAt(x, y) {
    const part = document.elementFromPoint(x, y)
    if (part === stage) return 'sky'
    if (!hand.contains(part)) return 'little hand'
    if (part.closest('.trinket')) return 'treasure'
    if (part.matches('.finger')) return fingerOf(part)
    return part.matches('.finger-edge') ? `${fingerOf(part)} outline` : 'palm'
  }

  const numbers = [...stage.querySelectorAll('.drawn-bead')].map(bead => {
    const { x, y } = onScreen(bead)
    const radius = bead.querySelector('circle').getBoundingClientRect().width / 2
    const rim = Array.from({ length: 16 }, (_, at) => at * Math.PI / 8)
      .map(angle => paintedAt(x + radius * Math.cos(angle), y + radius * Math.sin(angle)))
    return {
      text: bead.textContent,
      middle: [x, y],
      radius,
      over: [paintedAt(x, y), ...rim],
      wearsTreasure: bead.dataset.finger === wearer,
    }
  })

  stage.remove()
  return numbers
})()
