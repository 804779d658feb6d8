// Gives the page a tape in place of its speakers. The browser's own Web Audio writes to it, so a
// note is only there if it would have been heard. Each move has its own stretch of the tape.
window.recorder = (() => {
  const rate = 16000, secondsPerMove = 2, mostMoves = 10
  const tape = new OfflineAudioContext(1, rate * secondsPerMove * mostMoves, rate)
  Object.defineProperty(tape, 'currentTime', { get: () => recorder.move * secondsPerMove })
  window.AudioContext = function () { return tape }

  const started = []
  const start = OscillatorNode.prototype.start
  OscillatorNode.prototype.start = function (time) {
    started.push({ move: recorder.move, hertz: this.frequency.value })
    start.call(this, time)
  }

  // The average amplitude of one pitch in these samples.
  function strength(samples, hertz) {
    const phase = at => 2 * Math.PI * hertz * at / rate
    const match = wave => samples.reduce((sum, sample, at) => sum + sample * wave(phase(at)), 0)
    return 2 * Math.hypot(match(Math.sin), match(Math.cos)) / samples.length
  }

  async function playBack() {
    const sound = (await tape.startRendering()).getChannelData(0)
    return Array.from({ length: recorder.move + 1 }, (_, move) => {
      const samples = sound.slice(move * secondsPerMove * rate, (move + 1) * secondsPerMove * rate)
      const notes = started
        .filter(note => note.move === move)
        .map(({ hertz }) => ({ hertz, strength: strength(samples, hertz) }))
      return { notes, isSilent: samples.every(sample => sample === 0) }
    })
  }

  return { move: 0, playBack }
})()
