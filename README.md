# reblock
This is a Stet package for programs that run audio effects. A sound card delivers any number of samples at a time, while each effect wants blocks of its own size, which may overlap. An *adapter* sits between them. You describe the route that the sound takes through your effects. The adapter then hands each effect its blocks, adds overlapping results together, lines up parallel paths and tells you how late the output is.

## A first program
You need Stet, and a copy of this package. Set the shell variable `REBLOCK` to the path of that copy, and run these commands in an empty folder:

```sh
stet new . tool empty
stet add "$REBLOCK" audio/reblock
```

Replace src/main.stet with this program:

```stet
import audio/reblock { Adapter, Blocks, Route }

type Effect = halve | invert

fn main() {
  // The sound is halved in blocks of 64, and then mixed with an inverted copy of itself.
  halve: Route<Effect> = :effect(:halve, Blocks { size: 64 })
  invert: Route<Effect> = :effect(:invert, Blocks { size: 256, overlap: 192 })
  var adapter = Adapter<Effect>.new(:series([halve, :mix([(:dry, 0.75), (invert, 0.25)])]))
  Console.print("The delay is {adapter.delay()} frames.")

  for size in [100, 7, 441] {
    var samples = List.filled(size, F32(1))  // This stands for a delivery from the sound card.
    adapter.process(edit samples, (effect, edit block) => {
      gain: F32 = match effect { :halve => 0.5; :invert => -1.0 }
      for edit sample in block { sample *= gain }
    })

    Console.print("{size} samples, ending in {samples[size - 1]}")
  }
}
```

Then `stet run` prints this:

```text
The delay is 255 frames.
100 samples, ending in 0
7 samples, ending in 0
441 samples, ending in 0.25
```

The first two deliveries come back silent, because they end before the delay has passed. You can run each later example in the same way.

demo/main.stet is a larger, stereo program to start from. To run it, use `stet run demo/main.stet` in this package's folder.

## Calls and routes
Samples are `F32`. Sizes and delays count *frames*, which have one sample for each channel.

| Call | What it does |
|-|-|
| `Adapter.new(route, channels = 1)` | It allocates everything, so call it outside the audio callback. It fails with a `Problem` if the route makes no sense. |
| `process(edit samples, effects)` | It replaces a delivery of any number of frames with the output, and calls `effects` on each block that's ready. Channels are interleaved in both. |
| `delay()` | It says how many frames late the output is. To hear the end of a sound, deliver that much silence after it. |
| `set_weights(name, weights, ramp)` | It moves a named mix to new weights over so many frames, or fails with a `Refusal`. |
| `set_bypass(name, switch, ramp)` | It moves a bypass to `:active` or `:bypassed` in the same way. |
| `muted_blocks(id)` | It says how many blocks a limit has muted for that id, since the start or the last reset. |
| `reset()` | It forgets the sound that's held, as you need after a seek, and the counts of muted blocks. Each control goes straight to its latest setting. Your effects' state is yours to reset. |

| Route | What it does |
|-|-|
| `:effect(id, Blocks { size, overlap, merge, latency, limit })` | It runs an effect. Only `size` is needed. The id is any plain value that has `==`, such as a case or a number. |
| `:dry` | It passes the sound on. |
| `:series([a, b])` | It feeds each part to the next. |
| `:mix([(a, 0.7), (b, 0.3)])` | It runs paths in parallel, lines them up and mixes them. The weights are scaled to total one. They have to be finite, with none below 0 and some above. |
| `:sum([a, b])` | It does the same, but adds the paths as they are, as you would frequency bands. |
| `:named_mix(name, [(a, 0.7), (b, 0.3)])` | It's a mix whose weights can be changed while the sound plays. |
| `:bypass(name, :active, a)` | It lets you swap a part for that part's own input, lined up. It starts `:active` or `:bypassed`. |

- `overlap` is how much of each block repeats the one before. It's always the effect's input that's repeated, and never its result.
- `merge` says how overlapping results are added. With `:crossfade`, the default, they get Hann weights that total one, for any overlap. With `:add` they're added as they are, for an effect that applies its own window, as a spectral one does.
- `latency` is how much the effect itself delays the sound. It's counted in `delay()`, and other paths wait for it.
- `limit` mutes any block in which the effect blows up, as shown below. An effect has none unless you give it one.

One effect's delay is `size - 1 + latency`. A series often costs less than its parts: blocks of 512, 64 and 512 have a delay of 511.

**Some routes are later than they need be.** That happens if several *hops* have few common factors, such as 441, 1,000, 1,023 and 4,096. An effect's hop is its size less its overlap. `delay()` is still exact for such a route. If it has a mix in series with other effects, even the hops of that mix's faster paths can add to the delay.

## A knob and a bypass
Named mixes and bypasses are called *controls*.

```stet
import audio/reblock { Adapter, Blocks, Route }

type Part = muffler | knob

fn main() {
  // The knob starts dry, and the bypass around it has the effect's own name.
  muffler: Route<Part> = :effect(:muffler, Blocks { size: 4 })
  knob: Route<Part> = :named_mix(:knob, [(:dry, 1.0), (muffler, 0.0)])
  var adapter = Adapter<Part>.new(:bypass(:muffler, :active, knob))

  adapter.set_weights(:knob, [0.0, 1.0], ramp: 4)
  play(edit adapter)
  adapter.set_bypass(:muffler, :bypassed, ramp: 2)
  play(edit adapter)
}

fn play(edit adapter: Adapter<Part>) {
  var samples = List.filled(8, F32(1))
  adapter.process(edit samples, (_, edit block) => block.fill(0.0))
  Console.print("{samples}")
}
```

```text
[0, 0, 0, 0.75, 0.5, 0.25, 0, 0]
[0, 0, 0, 0.5, 1, 1, 1, 1]
```

Make changes in the audio callback, between deliveries, and as many as you like. A change starts on the next frame that you deliver, so you hear it `delay()` frames later. To land one inside a sound card's buffer, deliver the buffer in two parts.

- Each path's share moves in a straight line from wherever it had got to, and reaches the new setting on the ramp's last frame. A ramp of 0 sets it at once.
- To load a preset, use a ramp of 0 before the first frame, or straight after a `reset`.
- Controls can stand anywhere, also inside each other. Names have the type of your ids and may equal one, but two controls can't share a name.

**Bypasses can take a lot of memory.** A bypass, and each path of a named mix after the first, keeps a share for every sample on its way from the input. So a control late in a long route takes more than an early one. An adapter for 16 channels and 32 effects in series, with blocks of 512 and latencies of 4,096, took 3.3 MB. With a bypass around each effect, it took 158 MB.

## A limit
```stet
import audio/reblock { Adapter, Blocks }

type Effect = filter

fn main() {
  var adapter = Adapter<Effect>.new(:effect(:filter, Blocks { size: 2, limit: 10.0 }))
  var samples: List<F32> = [1.0, 2.0, 5.0, -5.0, 1.0, -6.0, 3.0, 4.0, 0.0]
  adapter.process(edit samples, (_, edit block) => {
    for edit sample in block { sample *= 2.0 }
  })

  // The third block came back as 2 and -12.
  Console.print("{samples}")
  Console.print("{adapter.muted_blocks(:filter)}")
}
```

```text
[0, 2, 4, 10, -10, 0, 0, 6, 8]
1
```

If an effect with a limit hands back a block with a NaN, or with a sample that's further from 0 than the limit, the whole block becomes zeros, in every channel. Those are merged, mixed and given to later effects in its place, so the fault is only a gap. The effect still gets its next blocks, and it's up to you to restart it when its count goes up.

- A limit has to be finite and above 0, or `Adapter.new` fails. A sample that's exactly at the limit is fine.
- A limit is on each block as it's handed back. Results that are then added as they are may total more.
- A block counts even if it isn't heard. Effects that share an id share a count, and any other id gives 0. The count is an `i128`, so that no total can overflow.

**A limit doesn't clean your input.** A block isn't muted or counted if its effect left it alone and it's still the input, bit for bit. To tell, the adapter keeps the input until it has passed the last effect with a limit. What an earlier effect has ruined *is* muted. But a block of NaNs from the sound card can pass even an effect that changes its sound, such as a gain, since a NaN times a gain is the same NaN. Cleaning the input is your job.

## Speed
bench/main.stet plays an hour of 48 kHz stereo through each route below. To run it, use these commands in this package's folder:

```sh
stet build bench/main.stet -o tmp/bench
tmp/bench
```

These are the seconds that the adapter took on one core of a noisy x86-64 machine. Each is the median of five runs.

| Route | Deliveries of 1 to 1,000 frames | 1 to 16 frames |
|-|-:|-:|
| One block of 512 | 0.08 | 0.6 |
| Blocks of 1,024, with an overlap of 768 | 0.4 | 0.9 |
| Three paths between two effects | 0.9 | 1.8 |
| Eight effects in series | 0.5 | 1.3 |
| The eight, each in a bypass that stands still | 2.1 | 5.4 |
| The eight, each with a limit | 0.7 | 1.5 |
| The eight, with an input that's past their limits | 2.0 | 3.0 |

## What's proved, and what's only tested
`stet prove --thorough` checks the proofs, and `stet test --thorough --scripts` runs the tests.

The tests use random routes and deliveries, as well as fixed ones. *Tiny* blocks have hops of 1 to 6 frames, so they meet every alignment. *Real* blocks have hops of up to 4,096 frames.

### Proved
These hold for any route that's accepted, any count of channels and any division into deliveries.
- **You get back as many samples as you supplied.** That needs no claim, since `process` works in place.
- **Unchanged blocks give the input, bit for bit, late by exactly `delay()`,** with silence before it. That holds whatever you do to the controls, with any limits, and again after a `reset`. It covers every route with no `:sum`, no `latency` and no overlap with `merge: :add`, and effects that keep no state. proved.stet states it for a whole sound. A NaN stays a NaN, though its payload may change.
- **`delay()` never changes.**
- **`process` and `reset` finish, and don't panic,** as long as your effects do the same. So the silence is always enough, and no ring is too short. `process` checks two things on every call, and panics if a delivery ends partway through a frame, or if it makes more than 2^62 samples since the last `reset`.
- **`process` and `reset` never allocate or free memory,** even to mute a block, as long as your effects don't.
- **`set_weights`, `set_bypass` and `muted_blocks` finish, and never panic, allocate or free memory.**
- **`Adapter.new` finishes, and doesn't panic.** It can still run out of memory, or out of stack if a route is nested very deeply.

### Proved in part
`Adapter.new` turns your route into a plan, and these rules are proved of that plan. That it has the sizes, latencies, limits, weights and controls that you asked for, each in the right place, is only tested.
- **An effect only gets whole blocks.** That they come in order, with its overlap, is only tested, on tiny and real blocks.
- **Parallel paths arrive together.** That's proved for the latencies in the plan. That effects which really are that late give back the input, late by `delay()`, is only tested, on tiny and real blocks.
- **An effect with a limit passes on no NaN, and no sample past the limit,** unless it's the very sample that you delivered. That's before its results are crossfaded or mixed. That good blocks are left alone, that bad ones become all zeros, and that `muted_blocks` counts them, is only tested, on tiny and real blocks.
- **A change is refused if it has an unknown name, the wrong kind of control, the wrong count of weights, bad weights or a negative ramp.** Any other is accepted. A refused one changes nothing, and an accepted one leaves the sound of earlier frames alone. Which weights are bad is only tested.
- **A ramp moves one step for each frame,** in every channel, however the deliveries are divided. That a change starts the right ramp, and how loud each path is along it, is only tested, on tiny and real blocks.
- **A path isn't heard on a frame where it has no share,** even if it carries NaNs. That's proved for controls. For a fixed `:mix` it's only tested, on tiny blocks, and so is the rule that a weight of 0 or a bypass gives a path no share.
- **A mix, a bypass or a crossfade of finite samples stays between them,** even after rounding. So if its paths keep to a limit, so does it. That's proved for two samples and any share from 0 to 1. For a whole route, which combines more samples two at a time, it's only tested, on tiny blocks.

### Only tested
- **A sensible route is accepted.** That's tested on tiny and real blocks, and on fixed routes with 128 channels, 300 paths and a hop of 1.
- **Effects that change their blocks sound as they do in a plain model** that uses no rings, including the weights, the crossfades and the plain sums. That's tested on tiny and real blocks.
- **How the deliveries are divided doesn't change a bit of that sound,** if your effects don't share state. That's tested on tiny and real blocks.
- **Each channel sounds as it would alone.** That's tested on tiny blocks.
- **`reset` forgets sound that effects have changed.** That's tested on tiny and real blocks.
- **The delay is the least that would do,** except in the routes that are warned of above. Even there, effects in series whose hops line up don't wait for each other. That's tested on tiny blocks, and on a few series of real ones.
- **Dry paths, controls and limits never change the delay.** That's tested on tiny and real blocks.
- **A route that's a mix or a sum is no later than its slowest path would be alone.** That's tested on tiny and real blocks.
- **A preset gives the bits of a route that was made with that setting,** even in what overlapping blocks spread ahead of the first frame. That's tested on tiny blocks.
- **After its ramp, or a `reset`, a control gives the bits of a fixed mix,** so a bypass gives exactly one of its paths. That's tested on tiny blocks.
- **Effects get all their blocks, at the same times, whether or not they're heard.** That's tested on tiny blocks.
- **No ring is much larger than 1,024 frames and all of the route's blocks and latencies.** That's tested on tiny and real blocks.
- **The system doesn't have to find any pages of memory while sound is flowing.** test/page_faults.stet counts them in a built program, on Linux.

### Proving your own callback
The proofs are checked with the ids and effects that this package passes. To cover your own effects too, give your callback these claims, and run `stet prove`:

```stet
import audio/reblock { Adapter, Blocks }

fn on_delivery(edit adapter: Adapter<Int>, edit samples: [F32]) {
  require samples.size % adapter.channels() == 0
  claim never allocates
  claim never panics except [reblock.stream_is_too_long]
  claim terminates

  adapter.process(edit samples, (_, edit block) => block.reverse())
}

fn main() {
  var adapter = Adapter<Int>.new(:effect(0, Blocks { size: 2 }))
  var samples: List<F32> = [1.0, 2.0, 3.0]
  on_delivery(edit adapter, edit samples)
  Console.print("{samples}")
}
```

```text
[0, 2, 1]
```

`stet add` still reports 1 call of `panic`, 5 guards and 1 loop. The call is the limit of 2^62 samples. Four guards are on the stack in `Adapter.new`, and the fifth is on a count of muted blocks, which the claims prove can't overflow. Its count of loops doesn't use the claims, which prove that each one ends.
