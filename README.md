# reblock
A sound card delivers any number of samples at a time, while each effect wants blocks of its own size, which may overlap. This package sits between them. You describe the route, and it sizes the rings, works out how much silence to load, adds overlapping results together and lines up parallel paths. Nothing is allocated once sound is flowing.

## Using it
Add it to your program with `stet add DIR audio/reblock`, where DIR is this folder.

```stet
import audio/reblock { Adapter, Blocks, Route }

type Effect = halve | invert

fn main() {
  // The sound is halved in blocks of 64, and then mixed with an inverted copy of itself.
  halve: Route<Effect> = :effect(:halve, Blocks { size: 64 })
  invert: Route<Effect> = :effect(:invert, Blocks { size: 256, overlap: 192 })
  var adapter = Adapter<Effect>.new(:series([halve, :mix([(:dry, 0.75), (invert, 0.25)])]))
  Console.print("The delay is {adapter.delay()} frames.")  // 255

  for size in [100, 7, 441] {
    var samples = List.filled(size, F32(1))  // This stands for a delivery from the sound card.
    adapter.process(edit samples, (effect, edit block) => {
      gain: F32 = match effect { :halve => 0.5; :invert => -1.0 }
      for edit sample in block { sample *= gain }
    })

    Console.print("{size} samples, ending in {samples[size - 1]}")  // 0, 0 and 0.25
  }
}
```

Samples are `F32`. Sizes and delays count *frames*, which have one sample for each channel.

| Call | What it does |
|-|-|
| `Adapter.new(route, channels = 1)` | Allocates everything, so call it outside the audio callback. It fails with a `Problem` if the route makes no sense. |
| `process(edit samples, effects)` | Replaces a delivery of any size with the output, and calls `effects` on each block that's ready. Channels are interleaved in both. A delivery that ends partway through a frame panics. |
| `delay()` | How many frames late the output is. To hear the end of a sound, deliver that much silence after it. |
| `set_weights(name, weights, ramp)` | Moves a named mix to new weights over so many frames, or fails with a `Refusal`. |
| `set_bypass(name, switch, ramp)` | Moves a bypass to `:active` or `:bypassed` in the same way. |
| `muted_blocks(id)` | How many blocks a limit has muted for that id, since the start or the last reset. |
| `reset()` | Forgets the sound that's held, as after a seek, and the counts of muted blocks. Each control goes straight to its latest setting. Your effects' state is yours to reset. |

| Route | What it does |
|-|-|
| `:effect(id, Blocks { size, overlap, merge, latency, limit })` | Runs an effect. Only `size` is needed. The id is any plain value that has `==`, such as a case or a number. |
| `:dry` | Passes the sound on. |
| `:series([a, b])` | Feeds each part to the next. |
| `:mix([(a, 0.7), (b, 0.3)])` | Runs paths in parallel, lines them up and mixes them. The weights are scaled to total one. |
| `:sum([a, b])` | The same, but adds them as they are, as for frequency bands. |
| `:named_mix(name, [(a, 0.7), (b, 0.3)])` | A mix whose weights can be changed while the sound plays. |
| `:bypass(name, :active, a)` | A part that can be swapped for its own input, lined up. It starts `:active` or `:bypassed`. |

- `overlap` is how much of each block repeats the one before. It's always the effect's input that's repeated, and never its result.
- `merge` says how overlapping results are added. With `:crossfade`, the default, they get Hann weights that total one, for any overlap. With `:add` they're added as they are, for an effect that applies its own window, as a spectral one does.
- `latency` is how much the effect itself delays the sound. It's counted in `delay()`, and other paths wait for it.
- `limit` mutes any block in which the effect blows up, as shown below.

With effects that change nothing, the output is the input bit for bit, `delay()` frames later. Only `:sum` and `merge: :add` make it louder. A NaN stays a NaN, though its payload may change.

A mix, a bypass or a crossfade of finite samples gives one from the least to the greatest of them, even after rounding. So if its paths keep to a limit, so does it. Plain sums and results that are added as they are may total more.

One effect's delay is `size - 1 + latency`, and a dry path never changes a delay. When the whole route is a mix or a sum, it's no later than its slowest path would be alone. A series often costs less than its parts: blocks of 512, 64 and 512 have a delay of 511. The exception is a route with several hops that have few common factors, such as 441, 1,000, 1,023 and 4,096. Its delay is still exact, but may be longer than it has to be. If such a route has a mix in series with other effects, the hops of that mix's faster paths can add to it.

### A knob and a bypass
```stet
import audio/reblock { Adapter, Blocks, Route }

type Part = muffler | knob

fn main() {
  // The knob starts dry, and the bypass around it has the effect's own name.
  muffler: Route<Part> = :effect(:muffler, Blocks { size: 4 })
  knob: Route<Part> = :named_mix(:knob, [(:dry, 1.0), (muffler, 0.0)])
  var adapter = Adapter<Part>.new(:bypass(:muffler, :active, knob))

  adapter.set_weights(:knob, [0.0, 1.0], ramp: 4)
  play(edit adapter)  // [0, 0, 0, 0.75, 0.5, 0.25, 0, 0]
  adapter.set_bypass(:muffler, :bypassed, ramp: 2)
  play(edit adapter)  // [0, 0, 0, 0.5, 1, 1, 1, 1]
}

fn play(edit adapter: Adapter<Part>) {
  var samples = List.filled(8, F32(1))
  adapter.process(edit samples, (_, edit block) => block.fill(0.0))
  Console.print("{samples}")
}
```

Make changes in the audio callback, between deliveries, and as many as you like. A change starts on the next frame that you deliver, so you hear it `delay()` frames later. To land one inside a sound card's buffer, deliver the buffer in two parts.

- Each path's share moves in a straight line from wherever it had got to, and reaches the new setting on the ramp's last frame. A ramp of 0 sets it at once.
- To load a preset, use a ramp of 0 before the first frame, or straight after a `reset`. That sounds as if the route had been made with that setting, even in what overlapping blocks spread ahead of the first frame.
- Controls can stand anywhere, also inside each other. Names have the type of your ids and may equal one, but two controls can't share a name.
- Controls add no delay, and effects get all their blocks even when they aren't heard.
- A change with an unknown name, the wrong kind of control, the wrong count of weights, weights that a mix would refuse or a negative ramp is refused, and changes nothing.
- A bypass, and each path of a named mix after the first, keeps a share for every sample on its way from the input. So a control late in a long route takes more memory than an early one. With 16 channels and 32 effects in series, with blocks of 512 and latencies of 4,096, a program that took about 14 MB took about 150 MB with a bypass around each effect. Without the bypasses, under 4 MB of that is the adapter's.

### A limit
```stet
import audio/reblock { Adapter, Blocks }

type Effect = filter

fn main() {
  var adapter = Adapter<Effect>.new(:effect(:filter, Blocks { size: 2, limit: 10.0 }))
  var samples: List<F32> = [1.0, 2.0, 5.0, -5.0, 1.0, -6.0, 3.0, 4.0, 0.0]
  adapter.process(edit samples, (_, edit block) => {
    for edit sample in block { sample *= 2.0 }
  })

  // The third block came back as 2 and -12.
  Console.print("{samples}")                        // [0, 2, 4, 10, -10, 0, 0, 6, 8]
  Console.print("{adapter.muted_blocks(:filter)}")  // 1
}
```

If an effect with a limit hands back a block with a NaN, or with a sample that's further from 0 than the limit, the whole block becomes zeros, in every channel. Those are merged, mixed and given to later effects in its place, so the fault is only a gap. The effect still gets its next blocks, and it's up to you to restart it when its count goes up.

- A limit is finite and above 0, or `Adapter.new` fails. It adds no delay.
- A block counts even if it isn't heard. Effects that share an id share a count, and any other id gives 0. The count is an `i128`, so that no total can overflow.
- **A limit doesn't clean your input.** Effects that change nothing always give it back, so a block isn't muted if its effect left it alone and it's still the input, bit for bit. What an earlier effect has ruined *is* muted.
- So a block of NaNs from the sound card can pass even an effect that changes its sound, such as a gain, since a NaN times a gain is the same NaN. Cleaning the input is your job.
- To tell those apart, the adapter keeps the input until it has passed the last effect with a limit.

demo/main.stet is a stereo program to start from, with a knob, a bypass and a callback that's proved not to allocate.

## Speed
bench/main.stet plays an hour of 48 kHz stereo, and can be built with `stet build bench/main.stet -o tmp/bench`. These are the seconds that the adapter took on one core of an x86-64 machine.

| Route | Deliveries of 1 to 1,000 frames | 1 to 16 frames |
|-|-:|-:|
| One block of 512 | 0.07 | 0.5 |
| 1,024, with an overlap of 768 | 0.3 | 0.8 |
| Eight effects in series | 0.4 | 1.3 |
| Three paths between two effects | 0.7 | 1.7 |

Controls cost time even while they stand still. With a bypass around each, the eight effects take about four times as long. With a limit on each, they take up to twice as long, or about five times if their input is itself past the limit.

## What's proved, and what's only tested
The host gets back as many samples as it supplied, because `process` works in place.

**Proved,** for any route that's accepted, and any count of channels and division into deliveries:
- **Unchanged blocks give the input, bit for bit, late by exactly `delay()`,** with silence before it. That holds whatever you do to the controls, with any limits, and again after a `reset`, and `delay()` never changes. It covers every route with no `:sum`, no `latency` and no overlap with `merge: :add`, and effects that keep no state. proved.stet states it for a whole sound.
- **`process` and `reset` finish, and don't panic,** as long as your effects do the same. So the silence is always enough, and no ring is too short. `process` has two exceptions: a delivery that ends partway through a frame, and more than 2^62 samples without a `reset`.
- **`process` and `reset` never allocate or free memory,** even to mute a block, as long as your effects don't. To cover those too, put `claim never allocates` on your callback, as the demo does.
- **`set_weights`, `set_bypass` and `muted_blocks` finish, and never panic, allocate or free memory.**
- **`Adapter.new` finishes, and doesn't panic.** It can still run out of memory, or out of stack if a route is nested very deeply.

**Proved in part.** `Adapter.new` turns your route into a plan, and these rules are proved of that plan. That it has the sizes, latencies, limits, weights and controls that you asked for, each in the right place, is only tested.
- **An effect only gets whole blocks.**
- **Parallel paths arrive together.** That the delay is as short as it can be is only tested, and isn't true of every route, as "Using it" says.
- **An effect with a limit passes on no NaN, and no sample past the limit,** unless it's the very sample that you delivered. That's before its results are crossfaded or mixed. The rest is only tested: that good blocks are left alone, that bad ones become all zeros, and that `muted_blocks` counts them.
- **A change is accepted if it fits its control, and refused if not.** A refused one changes nothing, and an accepted one leaves earlier sound alone, except that a preset covers what's ahead of the first frame. Which weights are bad is only tested.
- **A ramp moves one step for each frame,** in every channel, however the deliveries are divided. That a change starts the right ramp, and how loud each path is along it, is only tested.
- **A control's path isn't heard on a frame where it has no share,** even if it carries NaNs. That a weight of 0 or a bypass gives a path no share is only tested, and so is this rule for a fixed `:mix`.
- **A mix, a bypass or a crossfade of two finite samples stays between them,** for any share from 0 to 1. More samples are combined two at a time. That the shares are in that range, and that the right samples are combined, is only tested.

The proofs are checked with the ids and effects that this package passes. To prove that your own callback finishes, effects and all, start it with these lines:

```stet
require samples.size % adapter.channels() == 0
claim never panics except [reblock.stream_is_too_long]
claim terminates
```

`stet add` still reports 1 call of `panic`, 5 guards and 1 loop. The call is the limit of 2^62 samples. Four guards are on the stack in `Adapter.new`, and the fifth is on a count of muted blocks, which the claims prove can't overflow. Its count of loops doesn't use the claims, which prove that each one ends.

**Checked on every call.** A delivery has to be whole frames.

**Only tested,** on random routes and deliveries:
- A sensible route is accepted, and each of its effects is run, in order, with the size and overlap that it asked for. The proofs say nothing about what effects that *do* change their blocks sound like.
- That sound matches a plain model that uses no rings, including the weights, the crossfades and the plain sums. The way that deliveries are divided doesn't change a bit of it.
- Effects that delay the sound by their `latency` give the input, late by the reported delay.
- Each channel sounds as it would alone, and `reset` forgets sound that effects have changed.
- With any less silence, some delivery would run short. NOTES.md has the one exception, and even there, effects in series whose hops line up don't wait for each other.
- A whole route of mixes, bypasses and crossfades stays within the range of its samples.
- A path with a weight of 0 doesn't change a bit of a mix.
- No ring is much larger than 1,024 frames and all of the route's blocks and latencies.
- Random changes sound like the plain model, down to which frames a NaN reaches, and the same in every channel and for any deliveries.
- A ramp of 0 before the first frame gives the bits of a route that was made with that setting.
- After its ramp, or a `reset`, a control gives the bits of a fixed mix.
- Dry paths don't change the delay, wherever they're added, and a route that's a mix or a sum is no later than its slowest path.
- Controls change neither the delay that a route would have without them, nor when its effects get their blocks.
- Limits sound like the plain model and count the same blocks. They also give the same bits and counts as effects that mute themselves, for any channels and deliveries, and don't change the delay.
- The system doesn't have to find any pages of memory while sound is flowing. test/page_faults.stet counts them in a built program, on Linux.

The first three use both tiny blocks and real ones, with hops of up to 4,096 frames. The next four use tiny blocks, and a few fixed series check the least delay at real sizes. The delays of dry paths and parallel paths are checked at both sizes. Controls are compared with the model, and their delay is checked, at both sizes, and the rest of their tests use tiny blocks. Limits are compared with the model on tiny blocks, and with effects that mute themselves at both sizes. Fixed routes also try 128 channels, 300 paths and a hop of 1.
