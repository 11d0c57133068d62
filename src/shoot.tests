// The dates that most scenes use.
pub const first = "2027-03-01"
pub const second = "2027-03-02"
pub const third = "2027-03-03"
