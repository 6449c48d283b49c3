// What a log should add up to, written from the rules alone. The audit compares every node with it,
// so it must call nothing of the store's.
import ./command { Command, Declaration, Life, Member }
import ./features { Feature, Support }

pub data Cell { value: Int, format: Int }

pub data Model {
  position: Int = 0,
  format: Int,
  overflow: Int,
  members: Set<Member>,
  declarations: Map<Member, Declaration> = Map(),
  lives: Map<Member, Life> = Map(),  // Of those that have joined.
  cells: Map<Text, Cell> = Map(),
}

pub fn Model.play(edit self, command: Command) {
  @position += 1
  match command {
    :open_term => {}
    :declare(member, declaration) => @declarations[member] = declaration
    :join(member, release, life) => {
      @members.add(member)
      @lives[member] = life
      @declarations[member] = Declaration { serial: 1, running: release.support }
    }
    :remove(member) => @members.swap_remove(member)
    :activate(:format, level) | :downgrade(:format, level) => @format = level
    :activate(:overflow, level) | :downgrade(:overflow, level) => @overflow = level
    :put(key, value) => @cells[key] = Cell { value, format: @format }
    :add(key, amount) => {
      var value = (@cells.get(key)?.value else 0) + amount
      if value > 65535 {
        value = if @overflow == 1 { value - 65536 } else { 65535 }
      }

      @cells[key] = Cell { value, format: @format }
    }
    :delete(key) => @cells.swap_remove(key)
    :convert(format, some(key)) => {
      if edit @cells.get(key) is some(cell) { cell.format = min(cell.format, format) }
    }
    :convert(format, none) => for _, edit cell in @cells { cell.format = min(cell.format, format) }
  }
}

pub fn Model.has_consent(self, member: Member, feature: Feature, level: Int) -> Bool {
  declaration = @declarations.get(member) else return false
  if declaration.planned is some(planned) and not includes(planned, feature, level) { return false }
  includes(declaration.running, feature, level)
}

pub fn Model.can_run_on(self, support: Support) -> Bool {
  includes(support, :format, @format) and includes(support, :overflow, @overflow)
}

fn includes(support: Support, feature: Feature, level: Int) -> Bool {
  match feature {
    :format => support.format.low <= level <= support.format.high
    :overflow => support.overflow.low <= level <= support.overflow.high
  }
}
