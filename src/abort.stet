// Why a session ends. The codes are those of the End Session command (RFC 5024, section 5.3.11).

pub table EndCode   | number: Int {
  normal            | 0
  unknown_command   | 1
  violation         | 2
  unknown_partner   | 3
  wrong_password    | 4
  closing_down      | 5
  invalid_data      | 6
  buffer_size       | 7
  no_resources      | 8
  time_out          | 9
  incompatible      | 10
  no_authentication | 12
}

// A failure that ends the session. The partner is told both fields.
pub data Abort { code: EndCode, detail: Text }
