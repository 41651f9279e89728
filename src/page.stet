// The artist's page, which runs from 0 to its width in x, and from 0 to its height in y.
import ./stroke { Tolerance }

pub data Page { width: Tolerance, height: Tolerance }
