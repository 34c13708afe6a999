// listen.py puts this ahead of the built page's own script. It gives the page an audio context that
// renders to memory, presses buttons at set times, and promises what came out, in base64. The
// sound's clock stands still while the page works, so a slow machine records the same thing.
function record({ rate, seconds, presses }) {
  const ticksASecond = 10
  const sleep = ms => new Promise(wake => setTimeout(wake, ms))

  const context = new OfflineAudioContext(2, rate * seconds, rate)
  Object.defineProperty(context, "state", { value: "running" })
  window.AudioContext = function () { return context }

  function press(label) {
    const buttons = [...document.querySelectorAll("button")]
    buttons.find(button => (button.ariaLabel ?? button.textContent.trim()) === label).click()
  }

  async function tick(number) {
    for (const [time, label] of presses) {
      if (Math.round(time * ticksASecond) === number) press(label)
    }

    // Timers fire in order, so the player's shorter nap ends first, and it hands over its notes.
    await sleep(40)
  }

  async function run() {
    // The page takes the tune out of its address once it has opened it.
    while (location.search) await sleep(20)
    await tick(0)
    for (let number = 1; number < seconds * ticksASecond; number++) {
      context.suspend(number / ticksASecond).then(() => tick(number)).then(() => context.resume())
    }

    const sound = await context.startRendering()
    const both = new Blob([sound.getChannelData(0), sound.getChannelData(1)])
    return (await both.bytes()).toBase64()
  }

  return new Promise((resolve, reject) => {
    addEventListener("error", event => reject(event.message))
    addEventListener("unhandledrejection", event => reject(String(event.reason)))
    setTimeout(() => reject("the recording took over two minutes"), 120_000)
    run().then(resolve, reject)
  })
}
