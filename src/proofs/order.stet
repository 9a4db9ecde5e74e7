part of order
