# refill

A scratch table whose rows, columns or entire contents can be refilled in constant time, while still
listing the cells written since.
