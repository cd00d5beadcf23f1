stet 55

// The scripts in test/ copy these programs into projects that have added the package. This file
// makes stet skip the folder when it checks the package itself.
