made-006ea931bde7BgcCBAUBAWghAwIACEIDSAAIEAIBUAgQGAQMWBBMBAwUGBlBAlgZTBQMBEQMGBlZGBkhAQJZIQQDGSFEAQQcTBxZIQwKSwwLAxkhQ291cnQgMA
made-002f7671e3a9BwYEBAAAAiZNCQMGRQZEAwQMBQZEBQQDTAQMC0NvdXJ0IDE
made-004427c267b1AwcCAwIAABICCgEJQQJKCQEACglJCgkISAAIEFAIQQkQEVEQEQkBAEABAAhDb3VydCAy
made-0023d6ad2e80BwYCBQYAAVsFBQ1NBQ0MBANMBENvdXJ0IDM
made-003610d182ffBAgDAwAAAyNQYQsCAEECAQlAAQAISQgJEVEJERlZERkYQ291cnQgNA
made-00800342561eAwUEAgABARooARkAGEgAUBgIAEAIQRkQEQAIUBEQGEgQCAlIAAgQSAkIAEAIWBAYIAAISAABGUEJYBhZEQgJGRgBAlkYGSEgGGAhSAkgIQgAQQIBCUkBWSFDb3VydCA1
made-00507bc37fa3BwgFAgcDAS4WBiZeJk4WHhYODVYGAiJSGhYGSgIKCUYWEhpSCgEFQQlDBRITBhZiGk4WIiNDb3VydCA2
made-003f7aa53683BwcEAwIFBAsiVnYOAhpSChIRUhoSCgQcRBRKAgQUXAwKCUkRCQhKCENvdXJ0IDc
made-007ce4a9a45dBwYEAwUAAilLJgIaShIKCQQcVAxKCRQVCglUHEIKFBMCA0QCBAZEBVMUBAVEBgQUExJTFEQMExtSE1obEhFJEQkBGiJaEgQDSQEaEgkRUQlSGhEZEgpDb3VydCA4
made-002b6cb1ffebAwQCAwAAARkIAgpKAgoJSQoJCEgJCABACENvdXJ0IDk
made-004bbfc68c01CAUCAQIAAgsiEwECQgEAAQIKSgIKEkEAAQlJAQkIShJJCAoCCQFCAUoJAgEKEkISQ291cnQgMTA
made-004c3e35d7b5BAMCBAADARAUAgpKAgoSAwtKCwoJShIKAkIKAgFJAUIDCRFRCQIBERJSERIKShJCAUNvdXJ0IDEx
made-00722c835c7cBAcFAwACARIiASFRGUEJERkBAFkhGRpBAFkRGRhZGhkRAQlJAVkRCQhICRkhYRkhIggQUBgQEUgQYiEIACIjYyIjG1sjGxpaG0AIGhlDb3VydCAxMg
made-0086097d20d6BAcFAQAEACoDI1sTSwMAIAsDYBhIEBsaWhsIEEsDGiIgKEgQCAlIAGIaIiFiI2ggCwpJCygwIhoIAHAoQAhiISIqMDEJGVoqAAhZEXAxSAkIEBkYWAgYKGAoICFDb3VydCAxMw
made-00779984102dBwYFAwcAASwkAiJSIhIQURAGJhEQZh5GFkIKBhYmHlAREBheJlYOFhVYEFYVHiYYIAIKShIKC2YeYBhKAgoJJiVlJiAhSQsWHmAhXhYgIQkZQ291cnQgMTQ
made-0040932bbf38BwUDAQAEAgwUDwMFRQMAEEgACAkFA0gQRAUIAAQFRANACAQDQwUDE0NvdXJ0IDE1
made-004b24102b52CAMFAQQCABQDB0cDAQVDBUECAxNTCwECQwEDBRMSRQRTEgUNEwtDCwMCTQUNDk4NQ291cnQgMTY
made-00566e0a8198BgcFAwAAAktsFwIiQhJaIgISQgoaImISAgoiMkoCYjIiIAoCYSBKAgoJISBiIUoJCgIiI2MiSgJDb3VydCAxNw
made-005a33060109BwcDAwYBASMZAhJKEgAQUAAQIAUDRANgGAoLSwoLA0MLBAxMBAwLIChLDAsKYCgDBEUDBRVNFUoCChJDb3VydCAxOA
made-004378fdd851BwUCAwcAAgtEEAIDBg5OBg4NQwJNDgMCDRVCA1UNFR0CA10VQwIdJWUdQ291cnQgMTk
made-007c5d87c3f4BwQEAwUGAQEmAhoFHUUNVR1SGgUGEhpaAhUWGgIEHEQFUgpUDBIRURIRGVUWURkEBRQTFR1cHREQVRNGBFEQFQVVDRwbFRYRElwaHAxVFlESXBQVFkNvdXJ0IDIw
made-0060c4de22f9AwcEAwAAABwCGlICEhBREBEJUhoSCkoJCgJCEgIAQQABCUIBSRECAUECAQAJCkABAAhICggYSABQGAgAQAgQEUNvdXJ0IDIx
made-0058b52bed58CAMCAQUAAklQGAQDAAhIAEMEAwsIAEsDCxNACAABUwtBABMUAQJCAQIKUxRKAhMLSxMKEgsTSgsKAkNvdXJ0IDIy
made-001b27114d0aBQUCAgAAAAIBAEABQ291cnQgMjM
made-002aee49d6d4CAcECAEAAxhPXQYAA0ECAQlBAAECQQNDb3VydCAyNA
made-0087505f982cCAQDAQAEAQQqAwFBAwAQARFRCVAAEQlBERASURARCVIRAQNCARITUxICAUkBExIJEVMSQwITGwMLUwMTFVQVFBxbHEkRVBMJARsTSQEJERQcXBRJERwUCQhTFEgJQ291cnQgMjU
made-0038852198d8BAUCAgAAAgogDAEJSQEJEVEJERlZERkYWBkYEFAYEAhIEENvdXJ0IDI2
made-00672d2663c7BAcDAwACATAeAhJCCgIDQwIBEVIRAwJBAgEAQQkBAhIKQwJKEkEACgkBAkIBSgkKC0sKAgFBAgsTAwJTC0MCAwsTEksTQ291cnQgMjc
made-0036b1a12bbdBAYCAwAAAAwCA0MCAwtLAwsKSgsKCUkKCQFBCQEAQAFDb3VydCAyOA
made-005486375e7cBggEBQQCAwpUfRYBGVEZQQkREAEAURADG1sTEQlRARsjQwsDAhEhWyNZIRsjYxsjK0MCayMrM0NvdXJ0IDI5
made-00525377e8faAwQDAwABAQkWABBQCAISUgoQGBIKQhJYEBgZWRgZGloZGhJSGhIRURIRGQISQgpSERIKAgFDb3VydCAzMA
made-0080ca58c5afBwYDBAUAAgwWJwMTBAZDBlMLExIDBkYDUxITFAYDVBNDBBQcAwRcFEMGHB1dHB0lZR0lJgMAZiVDAkEAAwsmJQEAZSZLA0EAJSQLAwECQwJkJQMCQQMkLENvdXJ0IDMx
made-004af21933b0BgUDAgAEA0BFWhIBEUkBAwEJCkECSgkKC0sKCwxLAwsKSgsBCVEJCgkREkEJShJDb3VydCAzMg
made-0038a3e97c1aBQYCAwUAAilYDAIBBAxMBAwLQgFLDAIDCxNTAxMjUxsTC0NvdXJ0IDMz
made-002e1f28475eBwUDBwAAAltdCAYERQQFDUUGBQRNBQ0VVQ1Db3VydCAzNA
made-005c7be2175aBAYEAwIAAVIaARlJGQkLSwoLA0MLSQEDCwkISwMLCkkKCRFJCAkKUQkRGVkRGSFLCmEZISILCkoLCglJCkNvdXJ0IDM1
made-006309e349fcBwgEAQYEAgsaHAAYUBhIAAMAQgAFHU0dCAkNHUUVSQgJAQUVAhJJAV0FCQhICRARUBIIAEIDHQVIAAIDXQ0QEh0bQ291cnQgMzY
made-007be0bd476cAwYFAwEAACYAIFAAYBggIRASURBgISAYEQlREgIiWhJKCRESCglRCRoZERBKAlIaYBhZERkaYhoKCSIhSQoSGiAYYiFaElgZCQEiIWEgGhJaIhggQ291cnQgMzc
made-00306d6a28ecAwMCAwAAAAoCCkoCChJSChIRURIRCUkRCQhICUNvdXJ0IDM4
made-002240627f7bAwUDAwAAAVEEAgBAAgAQQAhDb3VydCAzOQ
made-0040e329eab0AwMCAgMAABACCgEJQQJJCgEAQAEACAkBQAFICQABQQABAggQQQIBCUNvdXJ0IDQw
made-00277eda8644BwMEBgAHARMGBQJEBUMCAwtLAwsMQ291cnQgNDE
made-002686c3f7a6AwUEAwAAAAYCGloSGiJiGkIKIiFDb3VydCA0Mg
made-003a18014ccfBggEAQACAxEoSAwBBEIBQwQDCwIKQgNLCgIDCwxCAwIBQQJDb3VydCA0Mw
made-00780b613686BwcFAwQCAh4pJAIiAyNTEksKCwxCAwEhYxtJAUsMIxtiGgsMAgEJCkEhSwoiKlsjExIbI2oiCwNLG0IDASFhASorAgoLG0ISYxMjJUsMAgBrKkNvdXJ0IDQ0
made-003b7c2cfe44AwMCAwABAA4ACAIKSgIKCUkKSAAIEAkRURBICQgQERJSEBICQ291cnQgNDU
made-004387e6f8bbBwYDBgACAh1eEAUDARFEBUkBCQpKCQQFCgtDBEsKCwxMCwwNTQwDAg0OQ291cnQgNDY
made-004abd57d18dBQYCBAMAASITAwQCAUEDARFRARETUxITFFQTFAxMFAwLTAQMFEsMCwNDCwMCQgNDb3VydCA0Nw
made-006e0b194f61CAYEBwgBAkFUIAYeVh5GDgAYBg4HH08fFhUPH1UWQAgVDUcPUBhOBl8XBwYfFxAYDhZWDkYHUBhXH1UNAAgXHwYFRQYQERYeSBBDb3VydCA0OA
made-006b264daeffBwQDAwYAACACAAUDRQRBAAUERAIEFEwEAQIMBFQEQgECAxQEQwJFBAUNVAxNBRQVDQVFDQUEAwtFA1QVFBxcFBwdBRVVHRUUQ291cnQgNDk
made-0066f2fc090aBAMDAQAEAB4DAUIBABBIAAIBQgMICQIKSAlKAggASBAKEggJSQpIAAkKQQlSChIRAQlRCQgJERBQCFESQQkRCQECEAhDb3VydCA1MA
made-0088f9a63c45BAcEAQAEAnBxKgAYUAADG0sbEBJREAsJERBJClASEAAJAVAYSABJAQkKSwNKCRAYCxMKEggJSwpQGBARUhALA1MDSQgJChIQUQlKEhEZEwMKAkMCSxNZERkYAwILE0NvdXJ0IDUx
made-0024794fe2d4BgUCBQAAARoFBANDBAMCQgMCCkNvdXJ0IDUy
made-005c8b7e2e60CAMFAwEEARAaAwdDBEcGBw9PBwMERAUPDk4PBAxMBA4PDARPDg8HRw8HBkYHRAwEBUMEAwsGDkMLAwRFA0NvdXJ0IDUz
made-007bb9da2c25BQcDAQUAAjFrJQAQUAAQElEQERlSEQQCEhFEA1IRBAwSGkQMWhIEAxobWhlCAwIBQQIBAEABAAgaElobSAAIEBobWxobE1AIEBFTEhMUUxsTElATQ291cnQgNTQ
made-007ce9387c23BQUFAgABAUwmASFZARkcWxwAIEAQWhgaCloSAAIbHEIKYCFbHBoiGyMgGGMbQQACCgEJYBhJCkECWiIJCiAYAQBgGBoiIyQgGEABYhoAAWMkSQojG0NvdXJ0IDU1
made-006f58296717BgYDAwIAASIhAgRDAgMLRAMBAwQMQgQCEkIBAgNKC0MCCgkDC0oSTAsMDQoCQwJKCQMETAQKCQwLTQsNHVUdFRRNFUkKCRENFVUUQ291cnQgNTY
made-0078d97e227fBAgFAwEAAll4JAIiWhJCCgIBGhJSIgAgWBBBAhIiWiIBCRoiWhJJCBgQCQpgGEoJIBhQIAoCQAEaEhAgUhpCClgQEgoCA0MCGBBgEFIKEhMAAUNvdXJ0IDU3
made-004eb1c8a3d9BQcDBQIAAgNIFAERQQkEFFQMAQlBERQcXBQBEUEJHBQBCUkRCQpKCVQcChIUDEwEShJDb3VydCA1OA
made-003fde7e819fBwUCBAYAAUsPAwQFBkUEBQ1NBQ0VVQ0VFFQVFAxMFAwEQwQDAkIDQ291cnQgNTk
made-0028c103b147BQYCAgAFAhFTBgQDAQJDAgMLQwQDAkNvdXJ0IDYw
made-00426b8e19a2CAYFAwEFAxceJA8CIkIKYhICAyIgYiEiI0MCYiMiKgMCaiIqKUMCaSpDb3VydCA2MQ
made-002cbde67332BAgDAwAAAQgIAhJSChITUxITG1sTGyNjG0NvdXJ0IDYy
made-0087a605e26bBgcFBgMFAWgqAiJaCgQkTBQMCwUlXSVFDUwEGgpCCgwNBQRiEgIDSwxDAgsKXCRVBUoLHBsDAiISWhtEAhUFBBRMFEUNCgkFDUkKDBQJCEQUTQUEAh0lDQxdJUwEQ291cnQgNjM
made-005e18531421AwcDAwABAhBZGgISSgIAAkIBCglSChIRAgFREkABAAgREkgAUQkICUkICQpSAhIiYhIiIBESYCJSESAwYChDb3VydCA2NA
made-004eaf0abc51BggFBgEAAjxcFAAgYAAFJU0FVR0NDCAAWABMDRUdDA1NFWUdJSQNBWQlTA0YG1gZWxpDb3VydCA2NQ
made-0072cbd0213aBgUFAwAFAWMiBCQCIkQUYgpkHAQUIgpMBCQcYhJcFAwNTQwcHQ0FQgpdHAIBQQIdFV0NAQkiIB0NRQ1iIUkBXRUdJQkIZR1ICQUNIiFDb3VydCA2Ng
made-004a45e4f7aeBggCAgAFAy1QUhIBAAQFRQQFDUEARQ0FBAEJRAUEDEwEDAtLDAsKSgsKAkEJAQBDb3VydCA2Nw
made-002280d239f1BwgCAwAAAwUzXgMCA0MCAwtDb3VydCA2OA
made-002c0382772fCAMECAECAUIIBwREBgQUTBQMC0sMCwNDC0NvdXJ0IDY5
made-002f178fa411BQgEBQAAAQoJBAFEAgQUVAwUHFwUHBtbHBsjQ291cnQgNzA
made-003390570f30BwQCAwYFAgBTCgQMAgNEDAUGQgNGBQQFAgNDAkQFQ291cnQgNzE
made-005651d57d96BwUCBgIAAhUaFwECBQ1CAU0FAgNDAg0OAwRODUMEAwsOBkYOQwsDAgYFRQYFDUMCAwtFDQUERANDb3VydCA3Mg
made-0086d026dec0CAUFBwgDBAAJCiEoBiZWBl4mAgZDBAMLRQZLAwsTBQQHJ2cfTxceHUUEDxcWBkcGVhdLExYVThYFBAsTDhZODw4GSxNeFicmZidFBiYlXSULEwUNVQ0HBkQFTgZDb3VydCA3Mw
made-007260251667BAcDAQQAASIiAxMAEFMDQBATEQAQUhMSGlEQEQlSEUgAEhNaEggQSQgJARoSQQkBAFIaQAESGloSGhtbEwAIGxNAEFsTGyNbGgACQQBDb3VydCA3NA
made-007c199c9ad9CAQFCAYHAVAmBQFBAwERSRFFBAUNCRFFDUERBQ0BA0IDRQ0CCgUNQgFNBQ0OAgFKAgoJQQkGAkIFTg0OFk4GDg0HA0MHAQBOFgMHQwUOFkABTQ4NDENvdXJ0IDc1
made-00601a51cf70BgYDBAIAAhVTGwERAwVBEUQDAREEDEkRCQpEDAQDQwRJAQMLSwoJAQsKQQlLCgsMAQlLA0kBCwNMCwwNCQhNDENvdXJ0IDc2
made-00786501e7bcBQQEAwACAhxLJAEZUQECGkoaERNTEQoISQgTEVMSCQhZEUgJCBATFEIKVBNIEBQMAgMIEFQMQwIUExkYSBgDAlMUQwIDBBMSQwQIClITEhpJCkNvdXJ0IDc3
made-00626a6d4903CAQFCAIDAUwcAgZDBAMLSwMLE1MLRgUGDk4GExsODU0OUxsTFA0VVBNVDQcDQgUVDQIaSgJSGhQTVQ0VFgoLAQVDb3VydCA3OA
made-005caec03079BgQCAwQFAU0aAgoEDEIKTAQDBAIBQwEMFEwEDAsDAUIDTAsMBEQUAgpKAgQUTBQKElIKEhNTEhMbDBREDENvdXJ0IDc5
made-0047152307c9BgcFAwQAAxpNYhEDI1MLWyMTCxscWxNDCxsjAwRcGxwUVBwUE0QDBAxUDBQVQ291cnQgODA
made-0043504e2506BQgDBAIAAlx7EAMTUwsTGwERUQkRElITEgpSERITShIKC0sKWxMLE1MLQ291cnQgODE
made-0032d60eff1dBAgDAgAAAVkKARFJAQkISAkIEFAIEBhQERAISBhDb3VydCA4Mg
made-00275467e7a0BQYCAwACAVsGAgMBAEADABhYCBgoQ291cnQgODM
made-0076298b25bbBgcDAwIFAggaIwERSRECEkoCCgsJEVIKEhNRE0kBBBRLDBETUxIJCkkRExsJAVMUExJbE0oSCwwbE0sTCgJEDEkKCwNBAwQFAQNDCwkRQQlDb3VydCA4NA
made-0067056da7c9BgYDBgADAwQqbR0CAEEAAQlCAQIKSgIKEkkKCQgFFUgJTRUIEA0MTQUNFU0MDQVNFVAIEBENDFASTQUQAA0FUAgQGE0MQ291cnQgODU
made-0073443b78efBgYEAwIEAhsqIgIaWhJCCgEZUQEaElkaGSFhGQIBISJiIUECAQkiIxEhSREJCEgJYyEIECMlZCUkLGwkUAgQEVIQEhRTFBMLLC1LEwsMQ291cnQgODY
made-004038bb1597CAUCBAYAABADCwUNSwMLE0UNSxMLCgUERAVKCwQFCgJEBQQDQgpDBENvdXJ0IDg3
made-0082ae5e3e81BQcEBAIDASEoAhpKEgEZWhlRCRobCgtCARESUgoSEwIBWwtREhsrWyMRCRsTUQlBAlsTAQkREEEJGxxQEVobAQAaEkABEBgACEgAUBgDAEADWhIaGVkaGRhDb3VydCA4OA
made-0052c5b63ed8BAQDAwIBAQkWABBIEAISUgISEAEDQAJREhEZAAJRGUMAAxtLEwsKCABIEEoLERkKElESCBBDb3VydCA4OQ
made-007cb90be619BwQDAwYCAQwmARFJAQIERAIJCgQCBRVDAlEJVQ0REhUNRAVSEQMLSwMLE0oLBANNFRIaQwQKAlMSAwtKAg0VChITG0sTShoKCEkKCwpLAwsTCRFIC0NvdXJ0IDkw
made-0046e45eaafeBggDBQYEAjFQEQUVAxNNBQQUVAwNBRQcTRVLE0UECwxMFA0VVQ0VHQwUSwNDb3VydCA5MQ
made-002c865674c4BwUEAwEAAxQYGgcCBUQFBAxDBAMLSwMLE0NvdXJ0IDky
made-006671757029BQQCAwACAB4BCQIKQQJKCQoSAQlKEgoLSgkKAksKCwxMCwwUVAxBAhQTAQBAAVMUAAgTG0gACAlJCAkBQQkBAlsTQQJDb3VydCA5Mw
made-00560fbfbcccBAMCAwACABgCAwEAQwJBAAEJAwJBAgEASQEJCkoJCgtLCgsTQxMDAUMCQQABAgMLQQJLAwEACwNDb3VydCA5NA
made-00662a3b73c0BQYDBQACAB4BEQQCQQNRCREZAQNBAgEARANAAVEZBAMREAABQQABAkIBRAMCAUECAQlRAQQMTAQRE1ESEQlREAwEERlDb3VydCA5NQ
made-0038fdc230acAwQDAwAAAhlKDAIAQAIAEFAAEBJREBEJSREJAUEJAQJCAUNvdXJ0IDk2
made-002721725926BQMDAwAAAQkGAhJKAgoLShIKAkIKQ291cnQgOTc
made-004a6d6f0b3cBQgDAwAEAVgTAxMCAEMLQQADBEQCAQJCAQIDQwIEFAMLRANMFEsTBAMLCgwUVAxDb3VydCA5OA
made-008258fb719dBQYDAwECAUkoAhJKAgoLSwoAEAsMUAgBAxARQANQEUwLAANDABAIDBQDG1sTGxpMC0gQWhsMCxoiSwxSGgsTQwtUEwMCQgMUEwgQEhpiGlAIIioCA1MSaiJDb3VydCA5OQ
made-00364f642c40AwgEAwIAAxBSYAoBGUkBWREZGgkBWRpBCRkhYRkhIkNvdXJ0IDEwMA
made-0027829acb1bAwcEAwAAAAYCGloKGhhZGhkhYRlDb3VydCAxMDE
made-00403c4105c8BwcFAgQGAxsoKg4BIUEJAQJZEQUlTRVBAg0VXSVNBR0eGRoBAF4dQ291cnQgMTAy
made-006b657afe9aBQgCAgQFAypgYR4BCQMLBAxLDEkBCQoLDEsJRAwLG1sTGxoEDEsDRAwLDFsaSwwLExscUxsEDBMUXARTCxwZWxobI1scEwtDb3VydCAxMDM
made-00931af59334BwYFBQcDAUEuBiZeBgQkTCQMCUsKRAwLAx4GRg5eFgQMTAsGBUUDDAsFFUUNBQRMBAIiUiIeFkkLXiYSIloSDARFBlYVBQ0aEgkLQhJEBUsMCwpJCx4dBAxiGhYOXg4iKh4OXhZDb3VydCAxMDQ
made-0046341697e1BQgFBQEAAWARBCRkDCQ8bDwsKmsqZCwkIyssbCQsNGssKzNzKzMycjQyIkNvdXJ0IDEwNQ
made-004bcb194991BgUFBgAAAVoTBQFDAQMTSxNEAwsMBANMBAwNTQUNFUsNCwlDC0kKCQEDAkkBCQhDb3VydCAxMDY
made-005ef66b9682BgMCAwUAAQEaAgMEBUMFAxNDCwMEQwIDC0sTRAMEBQsDRAUEDEMESwwLEwMEUwMTEVESERBQERAISBAICUNvdXJ0IDEwNw
made-002a2cd9a227BQcCAwAAAAcCCkoCChJSChITUxITC0NvdXJ0IDEwOA
made-00369d8ec96dBwcFBgIHA0pOYwoBIVkJGRtbGmEZGxMhGVMbExRUE0NvdXJ0IDEwOQ
made-00473d39e6a9BgMCBgEAABIAAQUEQQABCUQFBANJAQkRUQlDBBESUhEDBBITQwQDC1MDExVDb3VydCAxMTA
made-0030999b8f6dBwgDBAcAAyAjUggGBEUEAwFBAgUEAQBGA0ABQ291cnQgMTEx
made-004a12c520d0CAcEBggAAiZiEgUCRAMHH0cXBANFAwcXXwcfHF0cBQNDAkUEBQZeHx0lHhYDAkNvdXJ0IDExMg
made-0083a6823cb5BAcDAwIEATAoAxNLAwsKUwsTG1sTGxpaGxoZWRoZIQERSQpZIQISUgIZIQkKWSESIlIKYhoZGiIjQRlaIgEZSREJChobSQoSClsaCRFSCkEREhMBEUkBCQpDb3VydCAxMTM
made-00771aacd1dcBwQFBQAAACQEAEMEQQIBCQMLQQkBAkIBSwMCAUEACwMBCUMLSQEDC0IDCRECA0sDCwxJEQkISAkIEEsMUAgLCkoLEBEKC0oCURAKCRESUQlDb3VydCAxMTQ
made-0027d71937faAwQCAwAAAAYCAUECAQlJAQkISAlDb3VydCAxMTU
made-00801f4f7ec9BwcFBgIFA1ZbYCYEJFQMZBwBIVkJBSVNJRQcGQlJASQlZBxRIUQFJCMJChEhSREJCAQMSghUDGQjWSEZGBQVCghJCg0KVAQJERQSVQ1LCFIREgpSEyQcQ291cnQgMTE2
made-006e89ad911dBQQCAwUAARMgAgEEA0EEARlZEUEJGRgBAFgZGBBAAQAIUBhACBARAAFQERAISBBAAQgJSQgACAkBSQhAAQkKSgkAAUEACgkBAkNvdXJ0IDExNw
made-003e9cf19010AwQCAgMBAVgOAAgCCgEJQAJJCAkBQQkAEEgQAQIIEEoCQAEKCUNvdXJ0IDExOA
made-00306faff535CAYDBQcAAwIWIggEFEwEBgREBQQDDA1UBBQSQ291cnQgMTE5
made-0044133338c0BAYDAwAAAiMrEAISUgoSE1MSEwtLEwsKSgIKCUkKCQFBCQECQgECA0MLQ291cnQgMTIw
made-006371518b8aBAUFAwIAAUkcAiJSGkoCEhpaEgoCQgoaElIiEhBQEQIDEBFSEUIDEhMCA1MSExtCA1sTAgpKAhsjChJbIxsaUgpDb3VydCAxMjE
made-0067839799c0CAYEBAEHAhwvHQMbSwMGA0QDUxsTEgsDUwMTFVIURQYAGEAIEiJiEgAISAAEDCIgYBAIEFAIBQZFBBARYSIFBEQMISlDb3VydCAxMjI
made-002f2e71617dBAgDAgAAAhB6CAEDQgECCkoCChJSChIRURJDb3VydCAxMjM
made-004b06f82db7CAcEAgUAAxoiLxIBGUkRCQoEHEQMBAVUHEoJCgtFBBQMSgsKCUwUQQkBAAwNQAFDb3VydCAxMjQ
made-0078588a6316BQcDAwEEAXIkAhIDE1IKEhFLE1ESEQlJEUMCCwwJEQAQSABREEwLDAQIAEAIAAFBAEQMERlZCQQMAQIZG0IBAwtMBEsDWhsCAwwECwpMCkIEQ291cnQgMTI1
made-00569ea33631BwQEAwEAA0NRXhYCGlIaSgISEwoCShIAGAoLSwpYCAsMGBpZGFMLExtbExkYWhkbHBoZWRhcGkNvdXJ0IDEyNg
made-0060131c87f7BQgCBQACAzpMchoBAkIBAgpKAgoSUgoSEwQDUxJDBAMCExJDAlITEgoDC0sDShILAwoCQwtCCgMLSwMCAQsDQ291cnQgMTI3
made-005fe71771f2CAQDBQMBAhhTGgQURAwEAwAQQAhEAwABAhJCAQQDShICAUMECgtLCkECCwpKCwMECgJEAgECQAIEBkQFAAJDb3VydCAxMjg
made-004e91b753afBwUEBAEAAQkUABhIAFgQAwYYEEYFUBgGDkMERg4IAAYFEBgDC1gARgVLAwsTUwsTFENvdXJ0IDEyOQ
made-006717862e79AwgEAQAAAB4AGFgIGBpYGRgQUBgQCEgQCAlJCAkBQQABAkEJAQBBAgEJSQEJCkoJChJKGgoISQgJAUABSgkACEgACAlDb3VydCAxMzA
made-006f3b5f1b06BAcDAwACAmBoIAERSREJCkkBCQhICgISQgoCAwgYWAgYGlkaQwIZEQMCWRhREhkaERJRGVoSQgMREAIKUBEaImIaIiEQEWIhURBDb3VydCAxMzE
made-002bbf4062b2CAMEBQQHAVMHAwBAAgAQQAgAAUEAAQJDb3VydCAxMzI
made-0073cd0570ecAwcDAwACAXIiARFJEQISUgoJCBIKSAlCEggAAhJKAgoJSABKCQgQCgJKEkgQQQIKElIKCBABAhIaQgFQCBARURARGVoSAgpRGRoiERlDb3VydCAxMzM
made-007f48af90f2BQUEBQACAiJIJgEZSRkJC0kBBBxUBEsKCwMUBEQDXBQJCksKCwMcJEMLAwJcJBwUVAwEDEIDTAQUE1wUAgEcGwwUXBRBAlMbHBtbHBMSGyMBAEkBWyNDb3VydCAxMzQ
made-008bc154cf56CAYECAQCAxVgZioHBAEZWRFEBwMbGSFTCxMUUxtBCQEAExIEB1MSQAFZIUcGAAgHBkQHEwsZIUMTSAADEwQHSxNGBQYOYRkhKQsMVARHBgcPCAlPBxQSQxNICQ8XYSlDb3VydCAxMzU
made-00837b1f3ecfCAMEAwgBARcoAgVDAkUEAwREAwUNTQUNDAADQQBCAwQFTAQBCUkBAgMMC0IDCRFNBQ0OTA1JEQIDCQgMDU0OBwRGBA0FQgNMDQYWRwUMBAIKBwVMC0YFSgJDb3VydCAxMzY
made-008a53a53441BgYEAwYBAihaKgUdTQUAGEgAWBAYGVkYAgVVHUUDDQwZIQgAFRRMDQwLVBVIAAgQFBxcDEgQCAAFA0MCYRlEBRwMTBQEBQwUISJIAEwcCAliISIqRAUDAgwcSwNUHENvdXJ0IDEzNw
made-005e9ef3370eBgMEAwAAAUoaAgVDAkQFAwtLAwsTBAxMCwwUUxQTEkQMBAVTEhMURQQFDU0FDQxMFAwLSwwLA0MLAwREA0NvdXJ0IDEzOA
made-004b6ef549f0BQcCAgAFAVETAQBAAQAISAAEDAgQTAQMFEgQVAwUEwgJUxQTC0gJCBBQCFMLEAhDb3VydCAxMzk
made-006e463d9b02BQgCAgMEAyxQeB8DC0sDAgMLDEsDCxMBAEwLDBRBAFQMAQBCAAISQgoUHAIDUxRDAhMbXBscJFMSExRkFAMLUwsTGyQiUxtkI0NvdXJ0IDE0MA
made-00689685ccefBQUFBQEAAQkeACAEJFgQVAQYGVggSAAUElQkGBBQGFMSFCQTG1MUZBwTElITJBwSEVwbURIcG1wkCAAQGEgAHCRYGVscQ291cnQgMTQx
made-005f98efc9bdBQUCAwUCAhESGgQMAQkCA0kBTAQMFEMCAwRMFAkBDBRUDBQTSQFEAwkISAlTFAQMCAkTC0QMSxNJCAsTCQFDb3VydCAxNDI
made-005e83ba1854AwgEAwACASgaARlJAQIaQgpZGgIKCQFSEUkBGRoJAUoCEhFaGVEJERkaIlkRCglaEkkKGhJSGgkIGRoSCkNvdXJ0IDE0Mw
made-00475d30c4ebBQgFBQABAkxrEQAgUBhACBAYAAFgGCAhQAFgIQAIUAgQGCAoWCAYGVkYGRFDb3VydCAxNDQ
made-003a9ff5c089BAUCAwAAAglADAIDQwIDC0sDCwpKCwoSUgoSEVESERlZEUNvdXJ0IDE0NQ
made-0046aeb0a6feAwgDAwEAAyE6YhAAEEgAAhIIAEoCUAgQEQoCUhBCCgIBQQISEAEJUQkRGUNvdXJ0IDE0Ng
made-0034535ee76cBQcCBAACAgRiCgMCAQBAAgAQUAAQIGAQIDBoMCgpQ291cnQgMTQ3
made-002e71b0e71cAwcEAQAAASoIABhQGBARQBAAAkABAAhIAENvdXJ0IDE0OA
made-00841e045671BggFAgUEAkxsKAMjYxsBIUkRIyRDC1khAwtLAxkhCRFZAWMkGQEjG0kBWyNZEQkKGyNKCVMjChIZGgQAExVVE0MCCxNAAVIaSgsSEQoLYRkhIEsKFQVVDVMSQ291cnQgMTQ5
made-005374c32ccfBwQCAwUAARYWBAUCCkUESgIKEgUEUgoSGloSRQQaG1saBQ0bE1MbRQ0TFFQTBQQUDEQFTBRDb3VydCAxNTA
made-002efab56cceAwUCAgAAAUkIAQBAAQAISAAIEFAIEBhYEENvdXJ0IDE1MQ
made-0057de235cafAwYEAwEAABgCGkoCCglSGgAYEhFYCBgaWBlJEVoSGBAJARoSQAEACEoSSBAKAkkKCREIEEgYSRFDb3VydCAxNTI
made-008eac2759f2CAQEBQgBAQosBAEHH08XQgQPF0cfABhYAAcERAcYAEAIBBxUBFgQFARcDBwaXBsYGVoYHBsACFscQAEbE1MbGhgTG1kbGQlRGUkICQERElMSExtRCREQAAhAGFMbEwtLE0NvdXJ0IDE1Mw
made-005a259fb4a5AwUDAwIAAiBSGAERSREJCEkBCQpICggYAgBBAgEJSBhBAAgYSBAIAAECSQhBAAkKSgkBAEACCgkAEENvdXJ0IDE1NA
made-008e0bc40ca0BgUEAwIAASUsAgVDAkQFBAwBGVEJERBZERkaTAQMFFkaGRgDBFQEFBJYEFITGBASClgQGCBYGRgQUgpYIBIRUBIYGRASWRgZGlIQWRoSAkISGRECElIREhpCClIaEgpKEkNvdXJ0IDE1NQ
made-006308a6e362CAUECAAEAQQcBx9fFwMAHx5PB0EAQwIDCwEAQwtAAV4fAwIeH0IDDw5ODw4GAgpfHkoCChJSCh8nRg4SGgYFRQZDb3VydCAxNTY
made-005ee3980912CAcEBAUHAwBkaxkDG1MbBBxEFEsDCwwTEgQCSwNTEgYeRAxWHhMUVBMWFQQDQwIUE1MURg4LDAYOVg4WHkNvdXJ0IDE1Nw
made-003f4f78d057CAgFBAIFAgwPDgEhWSFBERkhYRkhKWkhAyMpKlsDAQNDAmkqKTFDb3VydCAxNTg
made-005788e1b58fBAMDAgQAABgBEUkRAxNTAxMRUhESCgkIUxJICRMLCBBTCxMSShIKAkIBAgNDAgMLQxMDAUoCChJDb3VydCAxNTk
made-004ce9804da3BAQCAwABABQACAIDQwIDC0AISwMLCgAISAAICUoIChpKC1oSChIaG0oaCghICQgAQ291cnQgMTYw
made-005fed0ced13CAQDBQcAAgNbGgYWRg4GBUUGBBREDAUNTQUNDAQFTQxFBAUGRgUNBQYOVg4WHk0FDQxeFlQMHh8UE1MUXh9Db3VydCAxNjE
made-0073aa5f0486CAcECAEFBQYKL0tnIAQcAANEAVwMBx8cDFcfVAwEARcWTwdEAVcWDw4UEwQBUxRAAUMCAAETFBcWXBRXD0ABHBRUExcfAwJWF0MCAAFDb3VydCAxNjI
made-005c5d6b9d4dBAUEAwIAABoCGkIKUhoSEwIDUxIBGUEDUQkREBMSURlSExIaWhIRElEQERkBA0MBAxNTCxoiEwtRE1kaQ291cnQgMTYz
made-00709b7f2ff4BgYEBAIAA0RdYiADG1sLARkbC1MLExJRElMbExJJAQkIERBQEkgJCAAQElIQEgJACEIKUhMAARITQQABCVMSAgpDAUoJCgtLChMSQ291cnQgMTY0
made-0034a0ca7c43BgMDBgABAgNECgACQQIFFQECTQVBAgEJDQVFDUABQ291cnQgMTY1
made-004395de3c97BwQDAQAFAVoQBAZGBQACQQIGDk4GAQJCAQIDDhZCAwIBVg4WFUIAAhJDb3VydCAxNjY
made-00780e9fd3b3CAQDAggEAR0kBxcBEVEBAwURE1cPFx9TEhMUQwVTFAMBXxcTFFQTQgEUEwIKHxdXH0oCFx8KElEUVx8RFFIKVBMXFhQMVxYXDxIaTxdMFA8OQ291cnQgMTY3
made-001ed9e25632BQgEAgAAAWMCAQRCA0NvdXJ0IDE2OA
made-008e55b5831dBwYFBAEDAUwsACBIEAMjYwsCIloSCAlJCEoCIwtTCwkIWyNICWAYCgkTCyAYSwkIEFAgSAAaGWIaIiFhIiEgWSEICRkaGyNZGxkpYCEQElAIUhEgKGgpEAgSEVkJCwkZG0NvdXJ0IDE2OQ
made-007f67f7f07dBwcFBwAGAl1qJgUBQwJFBAUNAwJCAU0FAgEGJlYGQQJeJg0MAQkWFEkBVhRMDRYUHiZVFF4mCQEVDUEJDAtNFQEADRUeJksDTA1mFgsDJhZWFRYOTiZDb3VydCAxNzA
made-008374eadf41BwUDBQMEAUAoAhJSAhIiBBRSGhIKTBQDE0oSDBRTFBMSSwxDBFMSChITFAsMAwJKAlMDCglJClQMEwMUHEMLCQFUExQMQQkBAkIBVAwCCkoCAwsUDEsDXAxDb3VydCAxNzE
made-00473920e9e0AwMCAQMAABIACEgACBACAUgQCAlCAUkICQoCAUkBQgoJCAIKSAkIEFAIQgpDb3VydCAxNzI
made-006a4cdc4c49BgUEAwYFAghTHgQcXAQCGloKHARUBBoYWRoFHVwdTQUZIVgZFAQYIBwdXRVEDA0MTA1gGAQDDAtcBEsDHRULDBwZWxpdHENvdXJ0IDE3Mw
made-003aa3c35cd6BAcEAwAAAhNRDAIaWgoaGFgaGAhIGAgKQgpJCAkKSgkKC0NvdXJ0IDE3NA
made-0077f141a76aAwQDAwIBACQCEgERUQFSChEBQQJJEQkIEhFREkkIERBQERAIAQJCAQkKSggKGlIaAgFKAhIRUBIKCRASUBFJCgkIEBFBCQECURARGVIREhpDb3VydCAxNzU
made-005c3542f65aCAgEBAUGAlZ1GQMbUwMEHBMDSxNbHFQMCwoUDBscQwRcG1QMHB1dHEsKHRUUE1MVAwILDBMjSxtDAgsbQ291cnQgMTc2
made-004c37a3730bBwMEBQAGABQEAUIBAgpDAgMLSgsKElIKEhFDBAMCQgNSERIKAgFCEgIEQgFEAwIDQ291cnQgMTc3
made-003e57cb7ee4BQcEAgUDBQgSE1FwDAQcTARUHAwLSwwUDEwUDAQLCkwLDBRUDENvdXJ0IDE3OA
made-003fe30e9543BAYFBAEAAilIDgMjQxMDAUECYxsBAkMCIxsDC1sjQwsbEwMCUxtDb3VydCAxNzk
made-0082b9710cc8BwYFBwACACgBIQYmXgZBIR4bASFZIRkYWQleJl0cGSkeJmEpZh4hIiYuYRkdHl4uISBYIGIhHi5uJiIqaiIqKy4tGBBrKlAYXh0eJl4uKyNjGxAYHi5YEENvdXJ0IDE4MA
made-0042e9598001AwUEAwAAABACGkISAgBCAQIKSgIKEloKGhhZGBkRWRoZGFgZGCBgGENvdXJ0IDE4MQ
made-0073bc46e72aAwYEAwIAAWgiARlRCREQURkCGloSQgoRCUEJURARElIRAQkSCkkKAgpSChIRQgFSEQkBGiISEUEJURIRCQIKUQkBABEZQgBaGRoSAgBDb3VydCAxODI
made-005e19312b74BAYEAwECAWkaABhYEBgZWRgZIWEZARlBEQIaShIKCyEgSwoLE1oZSAABEUsTGhlZIUEJCAkLChkhWhlgIUNvdXJ0IDE4Mw
made-00327e6e8ce5BAMDBAAAAAoDAUEDARFJEQkISAkIAEEAAQJCAUNvdXJ0IDE4NA
made-002815561f41BQcCAwEAAXAGAAECA0IBAgpDAgMEQ291cnQgMTg1
made-002ea5de02b8BAMCAwAAAQgIAgNDAgMLSwMLE1MLExJSE0NvdXJ0IDE4Ng
made-0028fab963a5BQcDAwAAAxQjLAUCBEQDBAxMBAwLQ291cnQgMTg3
made-00727c644c26BwcFAQMAAixBIQAgQBgCBkUCBR1GBVUNFRRUFRQcXB0cJFwUHBsGDlscGxNOBg4WVg4WHl4WABhYEB4dGBlbE1kYGyMZIV0eYCEdFUNvdXJ0IDE4OA
made-007e5a942c45BwUFAwAFARAmBCREHAIiUgoSEwQcZARSGiQETBRkHAwURAwSEVQRBAUUESQlVBFlJEUEJR0FDWUdJSZmJSYeTQVeJhQRUhMeHRITUhENDFQMEhEUFUNvdXJ0IDE4OQ
made-001e608ca5d1BQMDAwAAARQCAgBAAkNvdXJ0IDE5MA
made-0074f91d93cfBAgEAwEEAiEqIgAYAxtYEAIaSABaCggQUwsaCkoSGBlQGAoSWgITC1MDEBFIEBMDCABTA1EZERJACBMDUxEAARoCQhJBAAISWhIaGVkbQ291cnQgMTkx
made-00573e7675baBwUFAgAAAiFmFwEFRQNBAgUVTRUNDAEJRQ0FBEQFBANMBAwNQQlNDA0VVQ0BABUUVBVBAAECFBxDb3VydCAxOTI
made-00834398fc41CAMDCAIEAQ0oBwUBEUYHQREGDkUGBQQBEUQFSREEBUUECQoFBk4GAxNJCkMLDgZGDgkRUQEGBwMCRgdCAwIBBgdHBQcXQQJHFwEJSQEJCEgJBxdPFw8OCBBDb3VydCAxOTM
made-00772140a73bBgcEAwEEACQCGkoaCgxMCgAYUBhIAAwKCAlKCQoSEBFCCgIBURIRCVARSQEQGFgQCQFCAUsMAgEYGUkIQgEJCAIKSAkIAAsMWBlKDAMbGBlDb3VydCAxOTQ
made-005269349dfbBQYEAQIAABYAGFAYAQREAQQcRAwQEVEQBAMREEgAVBwICVARSAkUDFQEFCQQGFwkHBsIAENvdXJ0IDE5NQ
made-00302c474ad8BAcCAwAEAQEJAwsCCkMCSwoDAkIDCwNDCwIKQ291cnQgMTk2
made-0094eeb9c5b3CAYFBgcBAhRaLgYmBSVVFkUGZSZeHSUmFRZNFR4fXg4FBgAEDQxFBEwNQgMeHAIKXB4MDUIKTA1lJhweJS1dHh0VDA1lDQUNTQxGBQ0OQAFODQABBgcCA0ABDhZDAlYGFiZfHiUNQ291cnQgMTk3
made-00464a5ea000BgcDAQYAAWsRABBQAAUVTRUQIA0MWCBMDQwUVAwUExgZUBhUExQcXBQcHUNvdXJ0IDE5OA
made-002f46e0c0d0BAQDAwEAAhFSCAAQUAgQGFgQGBlZGBkaWhlDb3VydCAxOTk
