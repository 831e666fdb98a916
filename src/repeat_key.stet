// What a repeat is recognized by. These are keys of the store's indexes.
import ./certificate { Certificate }

// An index's key can't hold an optional. No serial is empty and no upload asks for 0 digits, so
// these are never taken for something that was sent.
const no_cylinder = ""
const no_digits = 0

// What a certificate is for, whatever digits it's stated to. The window is part of it, since the
// same upload may have earned another under older rules.
pub data Subject { fingerprint: Text, first_line: Int, last_line: Int, cylinder: Text }
pub Subject is Ordered

pub fn Subject.new(issued: Certificate) -> Subject {
  Subject {
    fingerprint: issued.fingerprint(),
    first_line: issued.window.first_line,
    last_line: issued.window.last_line,
    cylinder: issued.cylinder else no_cylinder,
  }
}

pub data RepeatKey { subject: Subject, digits: Int }
pub RepeatKey is Ordered

pub fn RepeatKey.new(issued: Certificate) -> RepeatKey {
  RepeatKey { subject: Subject(issued), digits: issued.digits else no_digits }
}

// Whether this is `issued`'s key. A claim can't call `new` on every stored certificate to say so,
// since the prover doesn't know that those calls return.
pub spec fn RepeatKey.is_for(self, issued: Certificate) -> Bool {
  @subject.fingerprint == issued.fingerprint()
    and @subject.first_line == issued.window.first_line
    and @subject.last_line == issued.window.last_line
    and @subject.cylinder == (issued.cylinder else no_cylinder)
    and @digits == (issued.digits else no_digits)
}
