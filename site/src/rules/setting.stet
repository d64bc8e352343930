// The whole numbers that she sets. The plan's types and the fields take their limits from here.

// No number of counselors can promise 100%, so a target stops at 99.
pub table Setting | lowest: Int | highest: Int | unit: Str {
  percent         | 50          | 99           | "percent"
  seconds         | 0           | 900          | "seconds"
  minimum         | 0           | 99           | "people"
}
