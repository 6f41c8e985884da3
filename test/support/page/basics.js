// What the other helpers and the tests build on.

function expect(condition, what) {
  if (!condition) throw Error(`expected ${what}`)
}

function spyOn(type, method, spy) {
  const real = type.prototype[method]
  type.prototype[method] = function (...args) {
    spy(this, ...args)
    return real.apply(this, args)
  }
}

// Every run gets the same furniture.
let draws = 0
crypto.getRandomValues = array => array.fill(++draws)

// Gives the first show this seed, which is its draw modulo a million.
function chooseSeed(seed) { draws = 1_000_000 + seed - 1 }
