// Why a request was refused. The client gets "ERR" and the case's name, which README.md
// explains too.
pub type Refusal =
  | bad_request       // The line isn't a command, or an argument is malformed.
  | bad_token         // No maker has that token.
  | out_of_order      // The command isn't allowed at this point in the conversation.
  | unknown_feature   // The event has no such feature.
  | same_firmware     // The roles or features have changed, but the firmware hasn't.
  | too_many_devices  // The maker has used up its quota.
  | no_such_failure   // That test isn't a current failure of one of the maker's devices.
  | not_in_test       // The device isn't in that test, which may just have ended.
  | already_given     // The device has already given its verdict.
  | partner_behind    // The partner has too much traffic left to read. Send this again later.
  | try_later         // The relay can't do this just now.
