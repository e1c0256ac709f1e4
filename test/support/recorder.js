// Runs on the audio thread, and sends the page every block that reaches it.
registerProcessor("recorder", class extends AudioWorkletProcessor {
  process([[left = new Float32Array(128), right = left]]) {
    this.port.postMessage([left, right])
    return true
  }
})
