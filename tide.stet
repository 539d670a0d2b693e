// Undercuts a layered cliff, and washes what falls across a beach.

import ./cliff
import ./beach
