// One of the server's tables: who sits at it, and what each of them is told.
import ./game { max_players }

pub type ClientId = Int

pub data Member { client: ClientId, name: Text }
pub data Message { to: ClientId, text: Text }

pub type Room { pub readonly name: Text, pub readonly members: List<Member> = [] }

pub type Refusal = not_seated | already_seated | name_taken | full

pub Refusal is Shown {
  fn text(self) -> Text {
    match self {
      :not_seated => "You aren't at a table. Type: join NAME"
      :already_seated => "You're already at a table. Type leave first."
      :name_taken => "Someone at that table has that name."
      :full => "That table is full. Start another with: join NAME TABLE"
    }
  }
}

pub fn Room.new(name: Str) -> Room { Room { name } }

pub fn Room.summary(self) -> Text {
  "Table {@name}: {@members.map(member => member.name).join(", ")}.\n"
}

pub fn Room.join(edit self, client: ClientId, name: Str) -> List<Message> {
  if @members.size >= max_players { fail Refusal.full }
  if @members.any(member => member.name == name) { fail Refusal.name_taken }
  @members.push(Member { client, name })
  @announce("{name} sits down. {@summary()}")
}

pub fn Room.leave(edit self, client: ClientId) -> List<Message> {
  messages = @announce("{@name_of(client)} leaves the table.\n")
  @members.retain(member => member.client != client)
  messages
}

fn Room.name_of(self, client: ClientId) -> Text {
  @members.first_where(member => member.client == client)?.name else panic("the client sits here")
}

fn Room.announce(self, text: Str) -> List<Message> {
  @members.map(member => Message { to: member.client, text })
}
