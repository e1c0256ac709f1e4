// Runs before the page's own script, and keeps every sample that the page sends to the loudspeaker.
window.heard = { left: [], right: [], rate: 0, is_connected: false }

// listener.py sets these to make the sound slow to start, or to keep it from starting at all.
window.hold = { milliseconds: 0, is_on: false }

const outlets = new Set()
const connect = AudioNode.prototype.connect
AudioNode.prototype.connect = function (to, ...rest) {
  heard.is_connected ||= outlets.has(to)
  return connect.call(this, to, ...rest)
}

window.AudioContext = class extends AudioContext {
  #outlet = new GainNode(this)

  constructor(options) {
    super(options)
    heard.context = this
    heard.rate = this.sampleRate
    outlets.add(this.#outlet)
    this.#outlet.connect(super.destination)
    this.audioWorklet.addModule("/recorder.js").then(() => {
      const recorder = new AudioWorkletNode(this, "recorder", { numberOfOutputs: 0 })
      this.#outlet.connect(recorder)
      recorder.port.onmessage = ({ data: [left, right] }) => {
        heard.left.push(...left)
        heard.right.push(...right)
      }
    })
  }

  async resume() {
    if (hold.is_on) await new Promise(() => {})
    if (hold.milliseconds) await new Promise(go => setTimeout(go, hold.milliseconds))
    return super.resume()
  }

  get destination() { return this.#outlet }
}
