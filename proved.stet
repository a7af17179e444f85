// Laws about the package's numbers as other code writes and reads them. They're apart from
// i256.stet so that it needn't import json.
import json
import ./i256 { I256 }

pub proof fn interpolation_is_decimal(n: I256) { claim "{n}" == signed_decimal(n.value()) }

pub proof fn json_reads_back(n: I256) { claim json.try_decode<I256>(json.encode(n)) == n }
