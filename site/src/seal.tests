// cbf43926 is the check value in CRC-32's own description.
expect seal("123456789") == "0009cbf43926123456789"
expect unseal("0009cbf43926123456789") == some("123456789".bytes)
expect unseal("0009CBF43926123456789") is none
expect unseal("") is none
