// What people type. A form shows the message that follows each `where`.
import email { Email }

pub type Name = Text
  where not it.is_blank() and it.char_count() <= 100, "Enter a name of up to 100 characters."

pub type Address = Text
  where Email.read(it) is not none, "Enter an email address, such as ann@example.com."

pub type Length = Int where 5 <= it <= 480, "Enter from 5 to 480 minutes."
