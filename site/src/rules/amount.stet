// The plan counts in hundredths, such as centimeters. People read and type them with two decimals.

// Meters, seconds, a speed or a flow.
pub type Amount = Decimal(2)
