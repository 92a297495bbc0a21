# Dock notices
An OFTP2 server (RFC 5024) that takes suppliers' shipping notices, and answers each with a dock slot.
