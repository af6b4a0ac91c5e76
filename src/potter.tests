// The potter's complaint about a script that has to be refused.
pub fn complaint_from<T>(attempt: fn() -> T fails Complaint) -> Complaint {
  _ = attempt() catch complaint { return complaint }
  panic("the script was accepted")
}
