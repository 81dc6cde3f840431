// A chase as the replay shows it. A heat is a herd of one, so the same code can show either.
import ./cheetah { Cheetah }
import ./ending { Ending }
import ./frame { Frame }
import ./gazelles { Gazelle, Patch, dust_of, herd_dust }
import ./heat { Heat, is_touch }
import ./herd { Herd }
import ./hunt { Hunt }
import ./member { Member }
import ./side { Side }
import ./sight { Signals }
import ./wiring { Orders }

pub type Quarry = heat(Gazelle) | herd

// In the tabs' order.
pub const quarries = Gazelle.all.map(it => Quarry.heat(it)) + [Quarry.herd]

pub data Reel { quarry: Quarry, cheetah: Cheetah, frames: List<Frame>, ending: Ending? }

pub fn Reel.new(hunt: Hunt, quarry: Quarry) -> Reel {
  if quarry is :heat(gazelle) {
    Reel.of_heat(hunt.heat_of(gazelle))
  } else {
    Reel.of_herd(hunt.herd)
  }
}

pub fn Reel.of_herd(herd: Herd) -> Reel {
  Reel { quarry: :herd, cheetah: herd.cheetah, frames: herd.frames, ending: herd.ending() }
}

pub fn Reel.of_heat(heat: Heat) -> Reel {
  gazelle = heat.gazelle
  frames = List.filled_by(heat.frames.size, tick => {
    frame = heat.frames[tick]
    tagged_at: Int? = if is_touch(frame) { tick } else { none }
    Frame {
      cheetah: frame.cheetah,
      tail: frame.tail,
      watched: frame.sighting.map(_ => gazelle),
      sighting: frame.sighting,
      members: [Member { gazelle, body: frame.gazelle, plan: frame.plan, tagged_at }],
    }
  })

  Reel { quarry: :heat(gazelle), cheetah: heat.cheetah, frames, ending: heat.ending() }
}

pub fn Reel.dust(self) -> List<Patch> {
  if @quarry is :heat(gazelle) { dust_of(gazelle) } else { herd_dust }
}

pub fn Reel.last_tick(self) -> Int { @frames.size - 1 }

// The frame of a tick. Once the chase is over, everything stays where it was.
pub fn Reel.at(self, tick: Int) -> read Frame { @frames[tick.clamp(0, @last_tick())] }

// Whatever is "by" a tick takes that tick in, while an `until` leaves its tick out.
pub fn Reel.frames_by(self, tick: Int) -> [Frame] { @frames[..=tick.clamp(0, @last_tick())] }

pub fn Reel.seen_by(self, tick: Int) -> [Signals] { @cheetah.seen[..=tick.clamp(0, @last_tick())] }

// How it ended, if it had by this tick.
pub fn Reel.ending_by(self, tick: Int) -> Ending? {
  if tick >= @last_tick() { @ending } else { none }
}

// The way that it's turning, if it's searching. After the last tag there's nobody to look for.
pub fn Reel.search_at(self, tick: Int) -> Side? {
  if @ending_by(tick) == :tagged { none } else { @cheetah.wiring.search(@seen_by(tick)) }
}

pub fn Reel.orders_at(self, tick: Int) -> Orders {
  seen = @seen_by(tick)
  if @search_at(tick) is none {
    @cheetah.wiring.deliveries(seen)
  } else {
    @cheetah.wiring.orders(seen)
  }
}

// Where a gazelle is among each frame's members.
pub fn Reel.place_of(self, gazelle: Gazelle) -> Int {
  if @quarry == :herd { Int(gazelle) } else { 0 }
}

pub fn Reel.member_at(self, tick: Int, gazelle: Gazelle) -> read Member {
  @at(tick).members[@place_of(gazelle)]
}
