# roots
Solves one equation for thousands of parameter sets at once, and reports each problem's outcome separately.
