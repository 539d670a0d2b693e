# What the Tide Uncovers

A library for C++ that undercuts a layered cliff, washes the debris across a beach, and follows each
fossil from burial to collection or loss.
