// Stands in for the page's clock and timers, so that a busy machine can't change what's heard.
const realTimeout = setTimeout.bind(window);

// Lets the page finish what it's doing, without any of its time passing.
export const settle = () => new Promise((done) => realTimeout(done));

export class Clock {
  now = 0;
  #timers = new Map();
  #keepUp;

  // `keepUp` is given each new time before the page sees it.
  constructor(keepUp = async () => {}) {
    this.#keepUp = keepUp;
    let lastTimer = 0;
    performance.now = () => this.now * 1000;
    window.clearTimeout = (id) => this.#timers.delete(id);
    window.setTimeout = (run, ms = 0) => {
      this.#timers.set(++lastTimer, { run, due: this.now + ms / 1000 });
      return lastTimer;
    };
  }

  async runUntil(time) {
    for (;;) {
      await settle();
      const [id, timer] = [...this.#timers].sort((a, b) => a[1].due - b[1].due)[0] ?? [];
      if (!timer || timer.due > time) return this.#moveTo(time);
      this.#timers.delete(id);
      await this.#moveTo(timer.due);
      timer.run();
    }
  }

  runFor(seconds) {
    return this.runUntil(this.now + seconds);
  }

  #moveTo(time) {
    this.now = time;
    return this.#keepUp(time);
  }
}
