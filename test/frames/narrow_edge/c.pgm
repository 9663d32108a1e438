P2
# a frame
128 128
255
0 0 0 0 0 0 0 0 0 0 0 0 0 0 0 0 0 0 0 0 0 0 0 0 0 0 0 0 0 0 0 0 0 0 0 0 0 0 0 0 0 0 0 0 0 0 0 0 0 0 0 0 0 0 0 0 229 227 223 219 217 216 218 221 225 228 229 227 218 201 173 137 0 0 0 0 0 0 0 0 0 0 0 0 0 0 0 0 0 0 0 0 0 0 0 0 0 0 0 0 0 0 0 0 0 0 0 0 0 0 0 0 0 0 0 0 0 0 0 0 0 0 0 0 0 0 0 0
0 0 0 0 0 0 0 0 0 0 0 0 0 0 0 0 0 0 0 0 0 0 0 0 0 0 0 0 0 0 0 0 0 0 0 0 0 0 0 0 0 0 0 0 0 0 0 0 0 0 211 182 149 118 93 73 59 50 44 41 39 40 42 46 53 63 77 95 119 145 174 202 222 229 217 182 128 69 0 0 0 0 0 0 0 0 0 0 0 0 0 0 0 0 0 0 0 0 0 0 0 0 0 0 0 0 0 0 0 0 0 0 0 0 0 0 0 0 0 0 0 0 0 0 0 0 0 0
0 0 0 0 0 0 0 0 0 0 0 0 0 0 0 0 0 0 0 0 0 0 0 0 0 0 0 0 0 0 0 0 0 0 0 0 0 0 0 0 0 0 0 0 0 0 187 135 86 50 31 26 30 39 51 63 73 81 86 89 89 87 82 75 66 56 46 36 29 26 29 40 62 95 135 178 214 229 214 164 94 37 0 0 0 0 0 0 0 0 0 0 0 0 0 0 0 0 0 0 0 0 0 0 0 0 0 0 0 0 0 0 0 0 0 0 0 0 0 0 0 0 0 0 0 0 0 0
0 0 0 0 0 0 0 0 0 0 0 0 0 0 0 0 0 0 0 0 0 0 0 0 0 0 0 0 0 0 0 0 0 0 0 0 0 0 0 0 0 0 0 151 85 41 26 35 59 90 119 145 166 182 193 201 206 209 211 211 209 206 202 196 188 177 164 148 130 109 87 64 45 30 26 34 59 100 151 200 228 217 161 82 28 0 0 0 0 0 0 0 0 0 0 0 0 0 0 0 0 0 0 0 0 0 0 0 0 0 0 0 0 0 0 0 0 0 0 0 0 0 0 0 0 0 0 0
0 0 0 0 0 0 0 0 0 0 0 0 0 0 0 0 0 0 0 0 0 0 0 0 0 0 0 0 0 0 0 0 0 0 0 0 0 0 0 0 152 74 31 30 61 105 148 182 206 220 227 229 229 227 225 223 223 222 223 224 226 227 229 229 229 228 225 220 212 200 185 166 144 117 89 62 39 26 30 53 98 155 208 229 199 122 44 33 0 0 0 0 0 0 0 0 0 0 0 0 0 0 0 0 0 0 0 0 0 0 0 0 0 0 0 0 0 0 0 0 0 0 0 0 0 0 0 0
0 0 0 0 0 0 0 0 0 0 0 0 0 0 0 0 0 0 0 0 0 0 0 0 0 0 0 0 0 0 0 0 0 0 0 0 0 0 99 35 30 70 126 176 210 226 229 224 215 204 195 187 181 178 176 177 179 183 187 193 198 204 210 216 220 224 227 229 229 228 223 216 206 191 172 148 121 91 61 37 26 34 68 123 186 226 215 143 54 29 0 0 0 0 0 0 0 0 0 0 0 0 0 0 0 0 0 0 0 0 0 0 0 0 0 0 0 0 0 0 0 0 0 0 0 0 0 0
0 0 0 0 0 0 0 0 0 0 0 0 0 0 0 0 0 0 0 0 0 0 0 0 0 0 0 0 0 0 0 0 0 0 0 0 69 26 52 115 176 215 229 224 209 190 171 156 144 136 131 130 131 134 139 146 154 162 171 180 189 197 204 211 216 221 225 227 229 229 229 227 223 216 208 195 179 159 133 104 74 46 28 29 55 108 175 223 218 145 52 32 0 0 0 0 0 0 0 0 0 0 0 0 0 0 0 0 0 0 0 0 0 0 0 0 0 0 0 0 0 0 0 0 0 0 0 0
0 0 0 0 0 0 0 0 0 0 0 0 0 0 0 0 0 0 0 0 0 0 0 0 0 0 0 0 0 0 0 0 0 0 58 27 73 148 205 229 223 201 174 148 127 112 102 96 94 96 100 107 116 127 137 148 158 168 177 186 195 202 209 215 220 224 227 229 229 229 228 225 222 217 212 205 197 186 172 154 131 104 75 48 29 28 54 108 177 225 213 130 39 47 0 0 0 0 0 0 0 0 0 0 0 0 0 0 0 0 0 0 0 0 0 0 0 0 0 0 0 0 0 0 0 0 0 0
0 0 0 0 0 0 0 0 0 0 0 0 0 0 0 0 0 0 0 0 0 0 0 0 0 0 0 0 0 0 0 0 63 27 82 164 218 229 209 176 142 114 94 80 73 70 71 75 83 93 103 113 124 134 145 155 165 175 184 192 200 207 213 219 223 226 228 229 229 228 226 223 219 213 207 200 192 184 175 165 153 138 118 94 67 43 27 30 61 120 190 229 196 98 26 84 0 0 0 0 0 0 0 0 0 0 0 0 0 0 0 0 0 0 0 0 0 0 0 0 0 0 0 0 0 0 0 0
0 0 0 0 0 0 0 0 0 0 0 0 0 0 0 0 0 0 0 0 0 0 0 0 0 0 0 0 0 0 85 26 77 165 221 226 196 155 117 89 70 59 54 53 56 63 71 80 90 100 110 121 131 142 152 162 172 181 190 198 205 212 217 222 225 228 229 229 229 227 224 220 215 209 202 195 186 177 168 158 148 137 127 114 98 77 55 35 26 37 78 145 210 226 161 56 35 152 0 0 0 0 0 0 0 0 0 0 0 0 0 0 0 0 0 0 0 0 0 0 0 0 0 0 0 0 0 0
0 0 0 0 0 0 0 0 0 0 0 0 0 0 0 0 0 0 0 0 0 0 0 0 0 0 0 0 0 31 57 151 218 226 191 144 102 73 55 46 42 42 46 53 60 68 77 87 97 107 117 128 139 149 159 169 179 187 196 203 210 216 221 224 227 229 229 229 227 225 221 216 211 204 197 189 180 170 161 150 140 129 119 108 98 88 75 59 41 28 28 53 107 178 227 203 104 26 92 0 0 0 0 0 0 0 0 0 0 0 0 0 0 0 0 0 0 0 0 0 0 0 0 0 0 0 0 0
0 0 0 0 0 0 0 0 0 0 0 0 0 0 0 0 0 0 0 0 0 0 0 0 0 0 0 63 33 119 206 228 195 142 95 64 46 37 34 34 38 44 50 58 66 75 84 94 104 114 125 135 146 156 166 176 185 193 201 208 214 219 223 226 228 229 229 228 226 222 218 212 206 199 191 182 173 164 153 143 133 122 111 101 91 81 72 63 54 41 30 26 40 81 148 213 224 148 43 51 187 0 0 0 0 0 0 0 0 0 0 0 0 0 0 0 0 0 0 0 0 0 0 0 0 0 0 0
0 0 0 0 0 0 0 0 0 0 0 0 0 0 0 0 0 0 0 0 0 0 0 0 0 0 29 70 176 229 207 151 98 61 41 32 30 30 32 37 42 48 55 63 72 81 91 101 111 121 132 143 153 163 173 182 191 199 206 212 218 222 226 228 229 229 229 227 223 219 214 208 201 193 185 176 166 156 146 136 125 114 104 94 84 75 66 58 50 44 37 29 26 34 66 125 194 229 180 70 31 150 0 0 0 0 0 0 0 0 0 0 0 0 0 0 0 0 0 0 0 0 0 0 0 0 0 0
0 0 0 0 0 0 0 0 0 0 0 0 0 0 0 0 0 0 0 0 0 0 0 0 0 29 119 213 223 172 110 65 40 30 27 27 28 31 35 40 46 53 60 69 78 87 97 108 118 129 139 150 160 170 179 188 196 204 210 216 221 225 227 229 229 229 227 224 221 216 210 203 196 188 179 169 159 149 139 128 118 107 97 87 77 68 60 52 46 40 35 31 27 26 33 58 110 178 227 201 95 26 118 0 0 0 0 0 0 0 0 0 0 0 0 0 0 0 0 0 0 0 0 0 0 0 0 0
0 0 0 0 0 0 0 0 0 0 0 0 0 0 0 0 0 0 0 0 0 0 0 51 49 163 228 203 136 78 44 30 26 26 26 27 30 34 38 44 51 58 66 75 84 94 104 115 125 136 146 157 167 176 185 194 201 208 214 219 224 227 229 229 229 228 225 222 217 212 206 198 190 182 172 162 152 142 131 121 110 100 90 80 71 62 55 48 41 36 32 29 27 26 26 33 56 101 167 223 213 116 27 96 226 0 0 0 0 0 0 0 0 0 0 0 0 0 0 0 0 0 0 0 0 0 0 0
0 0 0 0 0 0 0 0 0 0 0 0 0 0 0 0 0 0 0 0 0 0 32 77 194 228 176 105 55 32 26 26 26 26 27 29 32 37 42 48 55 63 72 81 91 101 111 122 132 143 153 163 173 182 191 199 206 213 218 222 226 228 229 229 228 226 223 219 214 208 201 193 184 175 166 156 145 135 124 113 103 93 83 74 65 57 50 43 38 33 30 27 26 26 26 29 36 57 99 161 219 219 129 31 83 221 0 0 0 0 0 0 0 0 0 0 0 0 0 0 0 0 0 0 0 0 0 0
0 0 0 0 0 0 0 0 0 0 0 0 0 0 0 0 0 0 0 0 0 26 103 213 218 150 80 41 27 26 26 26 26 26 28 31 35 40 46 53 60 69 78 87 97 108 118 129 139 150 160 170 179 188 197 204 211 216 221 225 227 229 229 229 227 224 220 216 210 203 195 187 178 169 159 148 138 127 117 106 96 86 77 68 59 52 45 39 34 31 28 26 26 26 28 30 34 42 61 101 159 217 221 136 33 77 219 0 0 0 0 0 0 0 0 0 0 0 0 0 0 0 0 0 0 0 0 0
0 0 0 0 0 0 0 0 0 0 0 0 0 0 0 0 0 0 0 0 26 124 223 205 128 63 32 26 27 28 26 26 26 27 30 34 38 44 50 58 66 75 84 94 104 115 125 136 146 157 167 176 185 194 202 208 214 220 224 227 229 229 229 228 225 222 217 212 205 198 190 181 172 162 152 141 131 120 110 99 89 79 70 62 54 47 41 36 32 29 27 26 26 27 29 33 37 43 50 69 106 162 217 222 137 34 77 220 0 0 0 0 0 0 0 0 0 0 0 0 0 0 0 0 0 0 0 0
0 0 0 0 0 0 0 0 0 0 0 0 0 0 0 0 0 0 0 28 139 228 193 110 51 28 26 29 29 27 26 26 27 29 32 36 42 48 55 63 71 81 90 100 111 121 132 143 153 163 173 182 191 199 206 213 218 222 226 228 229 229 228 226 223 219 214 208 200 193 184 175 165 155 145 134 124 113 102 92 83 73 64 56 49 43 37 33 29 27 26 26 26 29 32 36 41 47 54 62 80 115 169 219 220 133 32 84 224 0 0 0 0 0 0 0 0 0 0 0 0 0 0 0 0 0 0 0
0 0 0 0 0 0 0 0 0 0 0 0 0 0 0 0 0 0 29 146 229 184 98 43 26 28 31 30 28 26 26 26 28 31 35 40 46 52 60 68 77 87 97 107 118 128 139 150 160 170 179 188 196 204 210 216 221 225 227 229 229 229 227 224 220 216 210 203 195 187 178 169 159 148 138 127 116 106 96 86 76 67 59 51 45 39 34 30 28 26 26 26 28 31 34 39 45 52 59 68 77 93 127 178 223 215 122 28 97 228 0 0 0 0 0 0 0 0 0 0 0 0 0 0 0 0 0 0
0 0 0 0 0 0 0 0 0 0 0 0 0 0 0 0 0 28 146 229 178 90 38 26 30 33 31 28 26 26 26 27 30 33 38 43 50 57 65 74 83 93 103 114 125 135 146 156 166 176 185 194 201 208 214 219 224 227 229 229 229 228 225 222 217 212 205 198 190 181 172 162 152 141 131 120 109 99 89 79 70 62 54 47 41 36 32 28 26 26 26 27 30 33 38 43 50 57 65 74 83 93 108 141 188 227 208 107 26 119 229 0 0 0 0 0 0 0 0 0 0 0 0 0 0 0 0 0
0 0 0 0 0 0 0 0 0 0 0 0 0 0 0 0 26 140 229 177 86 36 26 32 36 33 29 27 26 26 27 29 32 36 41 47 54 62 71 80 90 100 110 121 131 142 152 163 172 182 191 199 206 212 218 222 226 228 229 229 228 226 223 219 214 208 201 193 184 175 165 155 145 134 124 113 102 92 82 73 64 56 49 43 37 33 29 27 26 26 27 29 32 36 41 47 54 62 71 80 90 100 110 124 156 200 229 195 87 27 147 220 0 0 0 0 0 0 0 0 0 0 0 0 0 0 0 0
0 0 0 0 0 0 0 0 0 0 0 0 0 0 0 26 127 228 180 87 35 26 33 38 34 31 28 26 26 26 28 30 34 39 45 52 59 67 76 86 96 106 117 127 138 149 159 169 178 187 196 203 210 216 221 225 227 229 229 229 227 224 221 216 210 203 196 187 178 169 159 149 138 127 117 106 96 86 76 67 59 52 45 39 34 30 28 26 26 26 28 31 34 39 45 52 60 68 77 86 96 107 117 128 142 172 211 229 177 65 37 180 196 0 0 0 0 0 0 0 0 0 0 0 0 0 0 0
0 0 0 0 0 0 0 0 0 0 0 0 0 0 32 106 225 188 91 35 26 35 40 36 32 29 27 26 26 27 29 33 37 43 49 56 64 73 82 92 102 113 123 134 145 155 165 175 184 193 201 208 214 219 223 226 228 229 229 228 226 222 218 212 206 198 190 182 172 162 152 142 131 120 110 99 89 80 70 62 54 47 41 36 32 28 26 26 26 27 30 33 38 43 50 57 65 74 83 93 103 114 124 135 146 159 188 221 223 152 44 59 211 152 0 0 0 0 0 0 0 0 0 0 0 0 0 0
0 0 0 0 0 0 0 0 0 0 0 0 0 0 80 217 199 100 37 26 35 42 38 33 30 27 26 26 26 28 31 35 40 46 53 61 70 79 88 98 109 119 130 141 151 162 171 181 190 198 205 212 217 222 225 228 229 229 229 227 224 219 214 208 201 193 185 176 166 156 145 135 124 113 103 93 83 74 65 57 49 43 37 33 29 27 26 26 27 29 32 36 41 47 54 62 71 80 90 100 110 121 132 142 153 163 176 203 228 211 121 29 97 229 0 0 0 0 0 0 0 0 0 0 0 0 0 0
0 0 0 0 0 0 0 0 0 0 0 0 0 51 200 212 114 41 26 36 43 40 35 31 28 26 26 26 27 30 34 38 44 51 58 66 75 85 94 105 115 126 137 147 158 168 177 186 195 202 209 215 220 224 227 229 229 229 227 225 221 216 210 204 196 188 179 170 160 149 139 128 117 107 96 86 77 68 59 52 45 39 34 31 28 26 26 26 28 31 34 39 45 52 59 68 77 86 96 107 117 128 139 149 160 170 179 192 216 229 190 86 27 147 219 0 0 0 0 0 0 0 0 0 0 0 0 0
0 0 0 0 0 0 0 0 0 0 0 0 29 170 224 133 49 26 35 45 43 37 33 29 27 26 26 27 29 32 36 42 48 55 63 72 81 91 101 111 122 133 143 154 164 174 183 192 200 207 213 218 223 226 228 229 229 228 226 223 218 213 206 199 191 182 173 163 153 143 132 121 111 100 90 80 71 62 55 47 41 36 32 29 27 26 26 27 29 33 37 43 49 57 65 74 83 93 103 114 124 135 146 156 166 176 185 194 206 225 223 159 52 47 198 171 0 0 0 0 0 0 0 0 0 0 0 0
0 0 0 0 0 0 0 0 0 0 0 29 127 229 159 61 26 33 45 45 39 34 30 28 26 26 26 28 31 34 39 45 52 60 68 77 87 97 107 118 128 139 150 160 170 179 188 197 204 211 217 221 225 228 229 229 229 227 224 220 215 209 202 194 186 177 167 157 147 136 125 114 104 94 84 74 65 57 50 43 38 33 30 27 26 26 26 28 32 36 41 47 54 62 70 80 89 99 110 121 131 142 152 163 173 182 191 199 206 218 229 207 120 29 93 228 96 0 0 0 0 0 0 0 0 0 0 0
0 0 0 0 0 0 0 0 0 0 0 76 220 188 81 29 30 44 48 41 36 32 29 27 26 26 27 29 33 37 43 49 57 65 73 83 93 103 113 124 135 146 156 166 176 185 194 201 208 214 220 224 227 229 229 229 228 225 222 217 211 205 197 189 180 171 161 150 140 129 118 108 97 87 78 69 60 53 46 40 35 31 28 26 26 26 28 30 34 39 45 51 59 67 76 86 96 106 117 128 138 149 159 169 179 188 196 204 210 216 226 226 178 77 29 156 212 0 0 0 0 0 0 0 0 0 0 0
0 0 0 0 0 0 0 0 0 0 34 187 215 109 36 27 42 49 44 38 34 30 27 26 26 26 28 31 35 40 46 53 61 70 79 89 99 109 120 131 141 152 162 172 181 190 198 206 212 218 222 226 228 229 229 228 226 223 219 214 207 200 192 184 174 165 154 144 133 122 112 101 91 81 72 63 55 48 42 36 32 29 27 26 26 27 29 33 37 42 49 56 64 73 82 92 102 113 124 134 145 156 166 175 185 193 201 208 214 219 224 229 212 138 40 63 214 142 0 0 0 0 0 0 0 0 0 0
0 0 0 0 0 0 0 0 0 31 130 229 146 51 26 38 50 47 41 35 31 28 26 26 26 27 30 34 38 44 50 58 66 75 85 95 105 116 126 137 148 158 168 178 187 195 203 210 216 220 224 227 229 229 229 227 224 221 216 210 203 195 187 178 168 158 148 137 127 116 105 95 85 75 66 58 51 44 38 34 30 27 26 26 26 28 31 35 40 46 53 61 70 79 89 99 109 120 131 141 152 162 172 181 190 198 206 212 218 222 226 229 225 184 90 26 128 226 53 0 0 0 0 0 0 0 0 0
0 0 0 0 0 0 0 0 0 63 217 187 76 27 33 48 49 43 37 33 29 27 26 26 27 29 32 36 41 48 55 63 71 81 90 101 111 122 133 143 154 164 174 183 192 200 207 213 219 223 226 228 229 229 228 226 222 218 212 206 199 190 182 172 162 152 141 131 120 109 99 89 79 70 61 53 47 40 35 31 28 26 26 26 27 30 34 38 44 51 58 66 75 85 95 105 116 127 137 148 158 168 178 187 196 203 210 216 221 225 227 229 229 210 143 47 50 201 166 0 0 0 0 0 0 0 0 0
0 0 0 0 0 0 0 0 26 166 221 116 36 28 45 52 46 40 35 31 28 26 26 26 28 30 34 39 45 52 59 68 77 86 96 107 118 129 139 150 160 170 179 188 197 204 211 217 221 225 228 229 229 229 227 224 220 215 209 202 194 185 176 166 156 146 135 124 113 103 93 83 73 64 56 49 43 37 33 29 27 26 26 27 29 32 36 42 48 55 63 72 81 91 101 112 123 133 144 155 165 175 184 193 200 208 214 219 223 226 228 229 229 221 181 93 26 117 229 65 0 0 0 0 0 0 0 0
0 0 0 0 0 0 0 0 87 227 165 59 26 38 52 49 42 37 32 29 27 26 26 27 29 32 37 42 49 56 64 73 83 93 105 116 127 139 149 160 169 178 187 194 202 208 214 220 224 227 229 229 229 228 225 221 217 211 204 197 189 180 170 160 150 139 128 118 107 97 87 77 68 59 52 45 39 34 30 28 26 26 26 28 31 35 40 46 52 60 69 78 87 98 108 119 129 140 151 161 171 181 189 198 205 212 217 222 225 228 229 229 229 225 203 138 46 49 198 170 0 0 0 0 0 0 0 0
0 0 0 0 0 0 0 28 183 212 98 31 31 48 52 45 39 34 30 28 26 26 26 28 31 35 40 46 53 61 70 80 92 104 116 129 140 152 162 172 181 189 196 202 208 213 218 222 226 228 229 229 228 226 223 219 213 207 200 192 183 174 164 154 143 133 122 111 101 90 81 71 63 55 48 41 36 32 29 27 26 26 27 29 33 38 43 50 57 65 74 84 94 104 115 125 136 147 157 167 177 186 195 202 209 215 220 224 227 229 229 229 227 225 213 171 85 26 121 228 61 0 0 0 0 0 0 0
0 0 0 0 0 0 0 96 229 154 51 26 41 53 48 41 36 32 29 27 26 26 27 29 33 38 43 50 58 67 79 91 104 117 131 144 156 167 177 186 193 200 206 211 215 219 222 225 227 229 229 229 227 225 221 216 210 203 195 187 178 168 158 148 137 126 116 105 95 85 75 66 58 50 44 38 33 30 27 26 26 26 28 32 36 41 47 54 62 71 80 90 100 111 121 132 143 153 164 173 183 192 200 207 213 219 223 226 228 229 229 228 226 222 216 190 124 39 57 206 158 0 0 0 0 0 0 0
0 0 0 0 0 0 28 185 210 93 29 33 50 51 44 38 34 30 27 26 26 26 28 31 35 41 47 55 65 77 90 104 119 133 147 160 172 183 192 199 206 211 215 219 222 224 226 228 229 229 229 228 226 222 218 212 206 199 191 182 172 162 152 141 131 120 109 99 88 79 70 61 53 46 40 35 31 28 26 26 26 27 30 34 39 45 51 59 67 76 86 96 106 117 128 139 149 160 170 179 188 197 204 211 217 221 225 228 229 229 229 227 224 220 214 200 153 70 28 140 223 45 0 0 0 0 0 0
0 0 0 0 0 0 88 228 155 50 26 42 53 47 41 36 31 28 26 26 26 27 30 34 38 44 52 62 75 89 104 120 136 151 165 178 189 198 206 212 217 220 223 225 227 228 229 229 229 229 229 227 224 220 215 209 202 194 185 176 166 156 146 135 124 114 103 93 83 73 64 56 49 42 37 33 29 27 26 26 27 29 32 37 42 49 56 64 73 82 92 102 113 124 135 145 156 166 176 185 194 201 208 215 220 224 227 229 229 229 228 225 221 216 211 203 172 103 30 76 220 126 0 0 0 0 0 0
0 0 0 0 0 26 172 215 98 30 32 49 50 43 38 33 30 27 26 26 27 29 32 36 41 49 59 72 86 102 120 137 153 169 182 194 204 211 217 222 225 227 228 229 229 229 229 229 229 228 227 225 222 217 211 205 197 189 180 171 161 150 140 129 118 107 97 87 77 68 59 52 45 39 34 30 28 26 26 26 28 31 35 40 46 53 61 69 78 88 98 109 119 130 141 152 162 172 181 190 198 206 212 218 222 226 228 229 229 228 226 223 218 213 207 199 182 129 51 37 172 202 27 0 0 0 0 0
0 0 0 0 0 65 223 168 57 26 41 52 46 40 35 31 28 26 26 26 28 30 34 39 46 56 68 83 100 118 136 154 171 186 198 208 216 222 225 228 229 229 229 229 229 228 227 227 226 225 224 222 219 214 208 201 193 184 175 165 155 144 133 122 112 101 91 81 72 63 55 48 41 36 32 29 27 26 26 27 30 33 38 43 50 57 66 75 84 94 105 115 126 137 148 158 168 178 187 195 203 210 216 221 225 227 229 229 229 227 224 220 215 209 202 194 184 147 76 26 111 229 78 0 0 0 0 0
0 0 0 0 33 142 225 115 34 30 47 49 43 37 33 29 27 26 26 27 29 32 37 43 52 64 79 96 115 134 154 172 187 201 211 219 225 228 229 229 229 228 227 226 224 223 223 222 221 220 219 217 214 210 204 196 188 179 169 159 148 138 127 116 105 95 85 75 66 58 51 44 38 33 30 27 26 26 26 28 32 36 41 47 54 62 71 80 90 100 111 122 133 143 154 164 174 183 192 200 207 214 219 223 226 228 229 229 228 225 222 217 212 205 197 189 180 158 99 33 63 208 156 35 0 0 0 0
0 0 0 0 36 204 192 72 26 37 50 46 40 35 31 28 26 26 26 28 31 34 40 48 59 73 90 110 130 151 170 187 202 213 221 226 229 229 229 227 225 222 220 218 217 216 215 214 214 213 212 211 208 205 199 191 183 173 163 153 142 132 121 110 99 89 79 70 61 54 47 40 35 31 28 26 26 26 27 30 34 39 45 51 59 67 76 86 96 107 117 128 139 150 160 170 180 189 197 205 211 217 222 225 228 229 229 229 227 223 219 214 208 200 192 184 174 161 117 49 35 161 212 33 0 0 0 0
0 0 0 0 92 229 145 44 27 43 49 42 37 32 29 27 26 26 27 29 33 37 44 54 67 84 103 124 146 167 185 201 214 222 227 229 229 227 224 220 216 213 210 208 206 205 205 204 204 204 204 203 202 199 194 186 177 168 157 147 136 125 114 104 93 83 74 65 57 49 43 37 33 29 27 26 26 27 29 32 37 42 48 56 64 73 82 92 102 113 124 135 145 156 166 176 185 194 202 209 215 220 224 227 229 229 229 227 225 221 216 210 203 196 187 178 168 158 128 67 26 111 229 83 0 0 0 0
0 0 0 28 159 219 101 30 32 47 45 39 34 30 28 26 26 26 28 31 35 40 49 61 76 95 116 139 161 181 199 212 222 228 229 228 225 221 215 210 205 201 197 195 193 192 192 193 194 194 195 195 194 191 187 181 172 162 151 141 130 119 108 98 88 78 69 60 52 45 40 35 31 28 26 26 26 28 31 35 40 46 53 60 69 78 88 98 109 119 130 141 152 162 172 182 191 199 206 212 218 222 226 228 229 229 228 226 223 218 213 206 199 191 182 172 162 152 133 82 28 71 213 149 39 0 0 0
0 0 0 38 208 186 67 26 37 47 42 37 32 29 27 26 26 27 29 33 37 44 54 68 86 107 129 152 174 194 209 221 227 229 228 224 218 211 204 198 192 187 183 180 179 179 179 180 182 183 184 185 185 184 180 175 166 156 145 135 124 113 102 92 82 73 64 56 48 42 37 32 29 27 26 26 27 29 33 37 43 50 57 65 74 84 94 104 115 126 137 147 158 168 178 187 195 203 210 216 221 225 227 229 229 229 227 224 220 215 209 202 194 185 176 166 156 145 133 94 37 44 177 201 27 0 0 0
0 0 0 86 229 147 45 27 42 45 39 34 30 28 26 26 26 28 31 35 41 49 61 77 96 118 142 165 186 204 218 226 229 228 224 217 209 200 192 184 177 172 168 165 164 164 165 167 169 171 174 175 176 175 173 168 160 150 139 128 118 107 96 86 76 67 59 51 45 39 34 30 27 26 26 26 28 31 35 41 47 54 62 70 80 90 100 111 121 132 143 154 164 174 183 192 200 207 214 219 223 226 229 229 229 228 225 222 217 211 205 197 189 180 170 160 150 139 128 101 48 30 137 227 58 0 0 0
0 0 34 143 223 110 32 30 44 42 36 32 29 27 26 26 27 30 33 38 44 54 67 85 106 129 153 176 197 212 223 229 229 225 218 209 199 188 178 170 163 157 153 151 150 150 152 154 157 160 163 165 167 167 165 161 154 144 133 122 111 101 91 81 71 62 55 47 41 36 32 28 26 26 26 27 30 34 38 44 51 58 67 76 86 96 106 117 128 139 149 160 170 180 189 197 204 211 217 222 225 228 229 229 229 226 223 219 214 207 200 192 183 174 164 154 143 132 121 104 58 26 101 227 108 70 0 0
0 0 27 190 201 79 27 34 43 39 34 30 27 26 26 26 28 31 36 41 48 59 74 93 115 139 164 186 205 219 227 229 227 220 211 200 188 176 166 156 149 143 139 137 137 137 139 142 145 149 152 155 157 158 157 154 148 138 127 116 105 95 85 75 66 58 50 44 38 33 30 27 26 26 27 29 32 36 42 48 55 63 72 81 91 102 112 123 134 145 155 166 176 185 194 201 209 215 220 224 227 229 229 229 227 225 221 216 210 203 195 187 178 168 158 147 137 126 115 102 65 27 72 210 159 33 0 0
0 0 51 219 172 58 26 37 41 36 32 29 26 26 26 27 30 33 38 44 52 64 81 101 124 149 173 194 211 223 229 229 224 215 203 190 177 165 154 144 137 131 127 125 125 126 128 131 135 139 143 146 149 150 150 147 141 132 121 110 100 89 79 70 61 54 46 40 35 31 28 26 26 26 28 30 34 39 45 52 60 68 77 87 97 108 119 130 140 151 162 172 181 190 198 206 212 218 222 226 228 229 229 228 226 223 218 213 206 199 190 182 172 162 152 141 130 119 108 98 70 30 52 184 197 27 0 0
0 0 91 229 142 43 27 38 38 34 30 27 26 26 26 28 32 36 41 47 57 70 87 108 132 157 180 201 216 226 229 227 220 209 196 182 168 155 144 134 126 121 117 115 115 116 118 122 125 130 134 138 141 142 142 140 135 126 115 104 94 84 74 65 57 49 43 37 33 29 27 26 26 27 29 32 37 42 49 56 64 73 83 93 103 114 125 136 147 157 167 177 186 195 203 210 216 221 225 227 229 229 229 227 224 220 215 209 202 194 185 176 166 156 145 134 123 113 102 92 72 34 40 157 220 45 0 0
0 40 134 225 114 34 28 39 36 32 28 26 26 26 27 30 34 38 44 51 61 75 93 115 139 163 186 206 220 228 229 225 216 204 190 175 160 147 135 126 118 112 109 107 107 108 110 114 118 122 127 131 134 136 136 133 128 120 109 98 88 78 69 60 53 46 40 35 31 28 26 26 26 28 31 35 40 46 53 61 69 79 89 99 109 120 131 142 153 163 173 183 191 200 207 213 219 223 226 228 229 229 228 225 222 217 211 205 197 189 180 170 160 149 139 128 117 106 96 86 72 38 32 131 229 77 104 0
0 26 172 212 92 29 30 37 33 30 27 26 26 26 29 32 36 41 48 55 66 80 99 121 145 169 191 209 222 229 229 223 213 200 185 169 154 141 129 119 112 106 103 101 101 102 104 107 111 116 120 124 128 129 130 127 122 114 103 93 83 73 64 56 49 42 37 32 29 27 26 26 27 29 33 38 43 50 57 66 75 84 94 105 116 127 137 148 159 169 179 188 196 204 211 217 221 225 228 229 229 229 227 223 219 214 208 200 192 184 174 164 154 143 132 121 111 100 90 80 69 41 28 109 227 112 64 0
0 31 199 194 75 27 31 36 31 28 26 26 26 27 30 34 39 45 51 59 70 85 104 126 150 173 195 212 224 229 228 222 211 197 181 165 150 136 125 115 108 102 98 97 96 97 100 103 107 111 115 119 122 124 124 122 116 108 97 87 77 68 59 52 45 39 34 30 27 26 26 26 28 31 35 41 47 54 62 71 80 90 100 111 122 133 144 154 165 175 184 193 201 208 214 219 224 227 229 229 229 228 225 221 216 210 203 196 187 178 168 158 148 137 126 115 104 94 84 74 65 43 26 91 219 145 38 0
0 47 217 176 62 26 32 33 30 27 26 26 27 29 32 36 42 48 55 64 75 90 109 130 154 177 197 214 225 229 228 221 209 195 179 163 148 134 123 113 105 100 96 94 94 95 97 100 104 108 112 115 118 119 119 116 111 102 91 81 72 63 55 48 41 36 32 29 26 26 26 27 30 33 38 44 51 58 67 76 86 96 106 117 128 139 150 160 170 180 189 198 205 212 217 222 226 228 229 229 228 226 223 218 213 206 199 191 182 172 162 152 141 130 119 109 98 88 78 69 60 43 26 78 207 172 27 0
0 70 226 158 52 26 32 31 28 26 26 26 27 30 34 39 45 52 60 68 79 94 113 134 157 179 199 215 225 229 228 220 209 195 179 163 148 134 122 113 105 100 96 94 93 94 96 98 102 105 109 112 115 116 115 112 105 96 86 76 67 59 51 44 38 34 30 27 26 26 26 29 32 36 41 48 55 63 72 81 91 102 113 123 134 145 156 166 176 185 194 202 209 215 220 224 227 229 229 229 227 224 220 215 209 202 194 186 176 167 156 146 135 124 113 102 92 82 72 63 55 42 26 68 195 192 26 0
0 94 229 143 46 26 31 30 27 26 26 27 29 32 36 42 48 56 64 73 83 98 116 137 159 180 200 215 225 229 228 221 209 195 180 164 149 136 124 114 107 101 97 95 94 94 96 98 101 105 108 110 112 112 111 107 100 90 81 71 62 54 47 41 36 31 28 26 26 26 27 30 34 39 45 52 59 68 77 87 97 108 119 130 141 151 162 172 181 190 199 206 213 218 223 226 228 229 229 228 226 222 218 212 205 198 189 180 171 161 150 139 128 117 107 96 86 76 67 58 51 41 26 60 183 206 33 0
53 115 229 130 42 26 30 28 26 26 26 28 30 34 39 45 52 60 68 78 88 102 119 139 160 181 200 215 225 229 228 222 211 198 183 167 153 139 128 118 110 104 100 97 96 97 98 100 102 105 107 109 110 110 107 103 95 85 75 66 58 50 44 38 33 30 27 26 26 27 29 32 37 42 49 56 64 73 83 93 103 114 125 136 147 157 168 177 187 195 203 210 216 221 225 227 229 229 229 227 224 220 214 208 201 193 184 175 165 154 144 133 122 111 100 90 80 71 62 54 47 39 26 55 173 216 43 154
40 134 226 120 39 26 29 27 26 26 27 29 32 37 42 49 56 64 73 83 93 106 122 141 161 181 200 214 224 229 228 223 213 201 187 172 158 145 133 123 115 109 104 102 100 100 100 102 104 106 107 109 109 107 104 98 90 80 70 61 54 46 40 35 31 28 26 26 26 28 31 34 40 46 53 60 69 78 88 99 109 120 131 142 153 163 173 183 192 200 207 213 219 223 226 229 229 229 228 225 222 217 211 204 196 188 179 169 159 148 137 126 116 105 94 84 74 65 57 50 43 37 26 52 164 222 54 133
32 148 223 113 37 26 28 26 26 26 28 30 34 39 45 52 60 69 78 88 98 110 125 143 162 181 199 213 223 229 229 224 216 205 191 178 164 151 139 130 121 115 110 107 105 104 104 105 106 107 108 108 107 105 100 94 84 74 65 57 50 43 37 33 29 27 26 26 27 29 33 37 43 49 57 65 74 84 94 104 115 126 137 148 159 169 179 188 196 204 211 217 221 225 228 229 229 229 226 223 219 213 207 200 192 183 173 163 153 142 131 120 109 99 88 78 69 60 53 46 39 34 26 51 158 225 64 115
28 159 219 108 36 26 27 26 26 27 29 32 37 42 49 56 64 73 83 93 104 115 129 145 163 181 198 212 222 228 229 226 219 209 197 184 171 158 147 137 129 122 117 113 111 110 109 109 109 110 109 108 106 103 97 89 79 69 61 53 46 40 35 31 28 26 26 26 28 31 35 40 46 53 61 70 79 89 100 110 121 132 143 154 164 174 184 193 201 208 214 219 224 227 229 229 229 227 225 221 216 210 203 195 187 177 167 157 146 136 125 114 103 92 82 73 64 56 48 42 36 32 26 50 155 227 72 103
26 166 217 106 36 26 26 26 26 28 30 34 39 45 52 60 69 78 88 99 109 120 132 147 164 180 196 210 221 227 229 228 222 213 202 191 178 166 156 146 137 130 125 121 118 116 114 113 113 112 111 108 105 100 93 83 74 65 56 49 42 37 32 29 27 26 26 27 29 33 38 43 50 58 66 75 85 95 106 117 128 139 149 160 170 180 189 197 205 212 217 222 226 228 229 229 228 226 223 218 213 206 199 190 181 172 162 151 140 129 118 107 97 86 77 67 59 51 44 39 34 30 26 51 153 228 78 94
26 170 216 105 37 26 26 26 27 29 32 37 42 49 56 65 74 83 94 104 115 126 137 150 165 180 195 208 219 226 229 229 224 217 208 197 186 175 164 155 146 139 133 129 125 122 120 118 116 114 112 108 103 97 88 78 69 60 52 45 39 34 30 28 26 26 26 28 31 35 41 47 54 62 71 81 91 101 112 123 134 145 155 166 176 185 194 202 209 215 220 224 227 229 229 229 227 224 220 215 209 202 194 185 176 166 156 145 134 123 112 101 91 81 71 62 54 47 41 36 31 28 26 52 154 228 80 90
26 171 216 107 39 26 26 26 28 31 35 40 46 53 61 69 79 89 99 110 121 132 142 154 167 181 194 207 217 225 229 229 226 221 213 204 193 183 173 164 155 148 142 136 132 128 125 122 120 116 112 107 101 92 82 73 64 56 48 42 36 32 29 27 26 26 27 30 33 38 44 51 59 67 76 86 96 107 118 129 140 151 161 171 181 190 198 206 212 218 223 226 228 229 229 228 226 222 217 212 205 197 189 180 170 160 149 139 128 117 106 95 85 75 66 58 50 43 38 33 29 27 26 55 156 228 80 89
26 169 217 110 41 26 26 27 29 32 37 43 49 57 65 74 84 94 104 115 126 137 148 159 170 182 194 206 216 223 228 229 228 224 217 209 200 191 181 172 164 157 150 144 139 135 130 126 122 117 112 105 97 87 77 68 59 52 45 39 34 30 27 26 26 26 28 32 36 41 48 55 63 72 82 92 102 113 124 135 146 157 167 177 186 195 203 210 216 221 225 227 229 229 229 227 224 220 214 208 201 193 184 174 164 154 143 132 121 110 100 89 79 70 61 53 46 40 35 31 28 26 27 59 160 227 77 91
26 163 220 116 44 27 26 28 31 35 40 46 53 61 69 79 89 99 110 121 132 143 154 164 174 184 195 206 215 222 227 229 229 226 221 214 206 198 189 180 172 164 157 151 145 140 135 129 124 117 110 102 92 82 72 63 55 48 41 36 32 28 26 26 26 27 30 34 39 45 52 59 68 77 87 97 108 119 130 141 152 162 173 182 191 199 207 213 219 223 226 228 229 229 228 225 221 217 211 204 196 188 179 169 158 148 137 126 115 104 93 83 74 65 56 49 42 37 32 29 27 26 28 64 166 225 72 97
28 155 223 123 48 28 27 29 32 37 43 49 57 65 74 84 94 105 115 126 137 148 159 169 179 188 197 206 215 221 226 229 229 227 223 218 211 203 195 187 179 171 164 157 150 144 137 131 124 116 107 97 86 76 67 59 51 44 38 33 30 27 26 26 27 29 32 36 42 48 56 64 73 83 93 103 114 125 136 147 158 168 178 187 196 204 210 216 221 225 228 229 229 229 226 223 219 213 207 200 191 183 173 163 152 141 131 119 109 98 88 78 68 60 52 45 39 34 30 27 26 26 30 70 174 222 64 107
31 143 226 133 53 30 28 31 35 40 46 53 61 70 79 89 99 110 121 132 143 154 164 174 184 193 201 208 215 221 226 229 229 228 225 220 214 207 200 192 184 176 169 161 154 146 139 131 122 112 102 91 81 71 63 54 47 41 36 31 28 26 26 26 28 30 34 39 45 52 60 69 78 88 99 109 120 131 142 153 164 174 183 192 200 208 214 219 224 227 229 229 229 228 225 221 216 210 203 195 186 177 167 157 146 135 124 113 102 92 82 72 63 55 48 41 36 32 28 26 26 26 33 78 183 218 54 121
38 128 229 144 60 32 29 33 37 43 49 57 65 74 84 94 105 116 127 138 149 159 170 179 189 197 205 211 217 222 226 229 229 229 226 222 217 210 203 196 188 180 172 163 155 147 137 128 117 107 96 86 76 67 58 50 44 38 33 29 27 26 26 27 29 32 37 42 49 57 65 74 84 94 104 115 126 137 148 159 169 179 188 197 204 211 217 222 225 228 229 229 228 226 223 218 213 206 199 190 181 172 161 151 140 129 118 107 96 86 76 67 58 51 44 38 33 30 27 26 26 27 36 87 193 210 44 139
50 110 229 158 69 35 31 35 40 46 53 61 70 79 89 100 110 121 132 143 154 165 175 184 193 201 208 215 220 224 227 229 229 229 226 223 218 212 205 197 189 181 172 163 154 144 134 123 112 101 90 80 71 62 54 47 40 35 31 28 26 26 26 28 31 35 40 46 53 61 70 79 89 100 110 121 132 143 154 165 175 184 193 201 208 215 220 224 227 229 229 229 227 224 220 215 209 202 194 185 176 166 155 145 134 123 112 101 90 80 71 62 54 47 40 35 31 28 26 26 26 28 41 99 204 199 34 160
68 89 227 172 80 40 33 37 43 49 57 65 74 84 94 105 116 127 138 149 160 170 180 189 197 205 212 217 222 226 228 229 229 228 226 222 217 211 204 197 188 180 170 160 150 139 128 117 106 95 85 75 66 57 50 43 37 33 29 27 26 26 27 29 33 37 43 50 57 66 75 85 95 106 116 128 139 149 160 170 180 189 198 205 212 218 222 226 228 229 229 228 226 222 218 212 205 197 189 180 170 160 149 138 127 116 105 95 84 75 66 57 50 43 37 33 29 27 26 26 27 29 46 112 214 183 27 184
94 66 220 188 93 45 35 40 46 53 61 70 79 89 100 111 122 133 144 154 165 175 185 193 201 209 215 220 224 227 229 229 229 227 224 220 215 209 202 194 185 175 165 155 144 133 122 111 100 90 80 70 61 53 46 40 35 31 28 26 26 26 28 31 35 40 47 54 62 71 80 90 101 112 123 134 145 155 166 176 185 194 202 209 215 220 224 227 229 229 229 227 224 220 214 208 201 193 184 174 164 154 143 132 121 110 99 89 79 69 61 53 46 39 34 30 28 26 26 26 28 32 54 127 222 163 26 206
127 46 206 204 109 53 39 43 49 57 65 75 84 95 105 116 127 138 149 160 170 180 189 198 205 212 218 222 226 228 229 229 228 226 222 218 212 205 197 189 180 170 160 149 138 127 116 105 94 84 74 65 57 49 43 37 32 29 27 26 26 27 29 33 38 44 50 58 67 76 86 96 107 118 129 140 151 161 171 181 190 199 206 213 218 223 226 228 229 229 228 225 222 217 211 204 196 188 179 169 158 148 137 126 115 104 93 83 73 64 56 48 42 36 32 29 27 26 26 27 30 35 63 145 228 137 32 223
0 30 185 217 128 63 43 46 53 61 70 80 90 100 111 122 133 144 155 165 175 185 194 202 209 215 220 224 227 229 229 229 227 224 220 215 208 201 193 184 175 165 154 143 132 121 110 99 89 79 69 61 53 46 40 34 30 28 26 26 26 28 31 36 41 47 55 63 72 81 91 102 113 124 135 146 157 167 177 186 195 203 210 216 221 225 228 229 229 229 227 223 219 214 207 200 192 183 173 163 152 141 130 119 108 98 87 77 68 59 51 45 39 34 30 27 26 26 26 29 32 39 75 164 229 107 50 0
0 26 156 227 149 76 48 50 57 66 75 85 95 106 116 128 139 150 160 171 180 189 198 205 212 218 222 226 228 229 229 228 226 222 217 211 205 197 188 179 169 159 148 137 126 115 104 94 83 74 65 56 49 42 37 32 29 27 26 26 27 30 33 38 44 51 59 67 77 87 97 108 119 130 141 152 162 173 182 191 200 207 213 219 223 227 229 229 229 228 225 221 216 210 203 195 187 177 167 157 146 135 124 113 102 92 81 72 63 55 47 41 36 31 28 26 26 26 28 30 34 45 90 183 223 76 80 0
0 37 120 229 171 92 56 53 61 70 80 90 100 111 122 133 144 155 166 176 185 194 202 209 215 220 224 227 229 229 229 227 224 220 214 208 201 193 184 174 164 153 143 131 120 109 99 88 78 69 60 52 45 39 34 30 27 26 26 26 28 32 36 41 48 55 63 72 82 92 103 114 125 136 147 158 168 178 187 196 204 211 217 221 225 228 229 229 228 226 223 218 213 206 199 190 181 172 161 151 140 129 118 107 96 86 76 67 58 50 44 38 33 29 27 26 26 27 29 33 37 52 107 202 208 48 121 0
0 67 81 221 194 111 66 57 66 75 85 95 106 117 128 139 150 161 171 181 190 198 206 212 218 223 226 228 229 229 228 225 222 217 211 204 197 188 179 169 158 148 137 126 115 104 93 83 73 64 56 48 42 36 32 29 26 26 26 27 30 34 39 45 52 60 68 78 88 98 109 120 131 142 153 164 174 183 192 200 208 214 219 224 227 229 229 229 227 224 220 215 209 202 194 185 176 166 155 144 133 122 111 100 90 80 70 62 53 46 40 35 31 28 26 26 26 28 31 35 40 62 128 218 182 29 168 0
0 114 47 201 214 134 78 63 70 80 90 100 111 122 134 145 155 166 176 185 194 202 209 215 221 225 227 229 229 229 227 224 219 214 208 200 192 183 174 163 153 142 131 120 109 98 87 77 68 59 52 45 39 34 30 27 26 26 27 29 32 36 42 49 56 64 73 83 93 104 115 126 137 148 159 169 179 188 197 205 211 217 222 226 228 229 229 228 226 222 218 212 205 198 189 180 170 160 149 138 127 116 105 94 84 74 65 57 49 43 37 32 29 27 26 26 27 30 33 38 45 75 152 228 146 27 209 0
0 170 27 166 227 159 94 70 75 85 95 106 117 128 139 150 161 171 181 190 198 206 213 218 223 226 228 229 229 228 225 222 217 211 204 196 187 178 168 158 147 136 125 114 103 92 82 72 63 55 48 41 36 32 28 26 26 26 28 30 34 39 45 53 60 69 79 89 99 110 121 132 143 154 165 175 184 193 201 209 215 220 224 227 229 229 229 227 224 220 215 208 201 193 184 174 164 154 143 132 121 110 99 88 78 69 60 52 45 39 34 30 27 26 26 26 28 32 36 41 51 92 177 228 103 48 229 0
0 0 32 120 228 186 115 80 80 90 101 112 123 134 145 156 166 176 186 194 202 210 216 221 225 227 229 229 229 227 223 219 214 207 200 192 183 173 163 152 141 130 119 108 97 87 77 67 59 51 44 38 33 30 27 26 26 27 29 32 37 43 49 57 65 74 84 94 105 116 127 138 149 160 170 180 189 198 205 212 218 222 226 228 229 229 228 225 222 217 211 204 197 188 179 169 158 148 137 125 114 103 93 83 73 64 55 48 42 36 32 28 26 26 26 27 30 34 39 45 60 113 201 213 61 93 0 0
0 0 70 71 213 210 139 93 85 96 106 117 128 140 150 161 171 181 190 199 206 213 218 223 226 228 229 229 228 225 221 216 210 203 196 187 178 168 157 146 135 124 113 102 91 81 72 63 54 47 41 35 31 28 26 26 26 28 31 35 40 46 53 61 70 80 90 100 111 122 133 144 155 166 176 185 194 202 209 216 221 225 227 229 229 229 227 224 219 214 207 200 192 183 173 163 152 141 130 119 108 97 87 77 68 59 51 44 38 33 30 27 26 26 27 29 32 37 43 49 72 138 221 182 31 154 0 0
0 0 132 35 179 226 167 111 92 101 112 123 134 145 156 167 177 186 195 203 210 216 221 225 228 229 229 229 227 223 219 213 207 199 191 182 172 162 151 140 129 118 107 96 86 76 67 58 50 44 38 33 29 27 26 26 27 29 33 37 43 50 58 66 75 85 96 106 117 128 140 151 161 172 181 190 199 206 213 219 223 226 228 229 229 228 225 221 216 210 203 195 187 177 167 157 146 135 124 113 102 91 81 71 62 54 47 41 35 31 28 26 26 26 28 31 35 40 46 55 89 166 229 136 28 209 0 0
0 0 198 27 127 228 194 133 103 107 118 129 140 151 162 172 182 191 199 207 213 219 223 226 229 229 229 228 225 221 216 210 203 195 186 177 167 156 146 134 123 112 101 91 81 71 62 54 47 40 35 31 28 26 26 26 28 31 35 40 47 54 62 71 81 91 102 112 124 135 146 157 167 177 187 195 203 210 216 221 225 228 229 229 229 226 223 219 213 206 199 191 181 172 161 151 140 129 117 106 96 85 75 66 58 50 43 37 33 29 27 26 26 27 29 33 38 44 51 64 111 195 221 84 61 229 0 0
0 0 0 63 71 208 218 159 118 112 123 134 146 156 167 177 186 195 203 210 216 221 225 228 229 229 229 226 223 219 213 206 199 191 181 172 161 151 140 128 117 106 96 85 75 66 57 50 43 37 33 29 27 26 26 27 29 33 38 44 51 58 67 76 86 97 108 119 130 141 152 162 173 182 192 200 207 214 219 223 227 229 229 229 227 225 221 216 209 202 194 185 176 166 155 144 133 122 111 100 90 79 70 61 53 46 40 35 30 28 26 26 26 28 31 36 41 48 55 77 139 219 192 40 126 0 0 0
0 0 0 134 31 165 229 187 137 120 129 140 151 162 172 182 191 199 207 213 219 223 227 229 229 229 228 225 221 216 210 203 195 186 176 166 156 145 134 122 111 100 90 80 70 61 53 46 40 35 31 28 26 26 26 28 31 36 41 47 55 63 72 82 92 103 114 125 136 147 158 168 178 188 196 204 211 217 222 225 228 229 229 228 226 222 218 212 205 198 189 180 170 160 149 138 127 116 105 94 84 74 65 56 49 42 37 32 29 27 26 26 27 30 34 39 45 52 61 96 170 229 141 26 197 0 0 0
0 0 0 206 33 105 220 213 162 132 135 146 157 167 177 187 196 203 210 216 221 225 228 229 229 228 226 223 218 213 206 198 190 181 171 161 150 139 128 116 105 95 84 74 65 57 49 43 37 32 29 27 26 26 27 30 34 38 44 51 59 68 77 87 98 109 120 131 142 153 164 174 184 193 201 208 214 220 224 227 229 229 229 227 224 220 215 208 201 193 184 174 164 154 143 131 120 109 98 88 78 68 60 52 45 39 34 30 27 26 26 27 29 32 37 42 49 56 71 121 201 219 81 60 229 0 0 0
0 0 0 0 87 48 184 228 189 149 141 152 162 173 182 191 200 207 214 219 224 227 229 229 229 227 225 221 215 209 202 194 185 176 165 155 144 133 122 110 100 89 79 69 61 53 45 39 34 30 27 26 26 26 28 32 36 42 48 56 64 73 83 93 104 115 126 137 148 159 170 179 189 197 205 212 218 222 226 228 229 229 228 226 222 217 211 204 197 188 179 169 158 147 136 125 114 103 92 82 72 63 55 48 41 36 31 28 26 26 26 28 31 35 40 46 53 61 88 153 224 181 34 135 0 0 0 0
0 0 0 0 172 26 124 223 214 172 150 157 168 178 187 196 204 211 217 222 225 228 229 229 228 226 223 218 212 205 198 189 180 170 160 149 138 127 116 105 94 83 74 64 56 49 42 36 32 29 26 26 26 27 30 34 39 45 52 60 69 79 89 99 110 121 132 144 154 165 175 185 194 202 209 215 220 224 227 229 229 229 227 224 219 214 207 200 192 183 173 163 152 141 130 119 107 97 86 76 67 58 50 44 38 33 29 27 26 26 27 29 33 38 43 50 58 70 111 187 228 119 31 210 0 0 0 0
0 0 0 0 228 63 59 189 229 197 166 163 173 183 192 200 208 214 219 224 227 229 229 229 227 224 220 215 209 201 193 184 175 165 154 143 132 121 110 99 88 78 69 60 52 45 39 34 30 27 26 26 27 29 32 37 42 49 57 65 74 84 95 105 116 127 139 150 160 171 181 190 198 206 213 218 223 226 228 229 229 228 225 221 216 210 203 195 186 177 167 156 145 134 123 112 101 90 80 71 62 54 46 40 35 31 28 26 26 26 28 31 36 41 47 55 63 84 142 217 202 55 88 224 0 0 0 0
0 0 0 0 0 151 26 128 222 219 186 170 178 188 196 204 211 217 222 226 228 229 229 228 226 222 218 212 205 197 189 179 169 159 148 137 126 115 104 93 83 73 64 55 48 41 36 32 28 26 26 26 28 30 35 40 46 53 61 70 80 90 101 111 123 134 145 156 166 177 186 195 203 210 216 221 225 228 229 229 229 226 223 218 213 206 199 190 181 171 161 150 139 128 117 106 95 84 75 65 57 49 42 37 32 29 27 26 26 27 30 34 39 45 52 60 70 107 179 229 143 26 178 0 0 0 0 0
0 0 0 0 0 224 57 60 184 229 208 184 183 192 201 208 214 220 224 227 229 229 229 227 224 220 215 208 201 193 184 174 164 153 142 131 120 109 98 87 77 68 59 51 44 38 33 30 27 26 26 27 29 33 37 43 50 58 66 75 85 96 107 118 129 140 151 162 172 182 191 200 207 214 219 223 227 229 229 229 227 225 221 215 209 202 194 185 175 165 155 144 132 121 110 99 89 79 69 60 52 45 39 34 30 27 26 26 26 29 32 37 42 49 56 65 85 139 213 211 71 63 229 0 0 0 0 0
0 0 0 0 0 0 148 26 118 215 226 202 190 197 205 212 217 222 226 228 229 229 228 226 222 217 211 204 196 188 178 168 158 147 136 125 114 103 92 82 72 63 55 47 41 35 31 28 26 26 26 28 31 35 40 47 54 62 71 81 91 102 113 124 135 146 157 168 178 187 196 204 211 217 222 225 228 229 229 228 226 222 218 212 205 197 189 179 170 159 148 137 126 115 104 93 83 73 64 55 48 41 36 32 28 26 26 26 28 31 35 40 46 53 61 72 108 177 229 154 27 157 0 0 0 0 0 0
0 0 0 0 0 0 225 64 50 168 227 220 202 201 208 215 220 224 227 229 229 229 227 224 219 214 208 200 192 183 173 163 152 141 130 119 107 97 86 76 67 58 50 43 38 33 29 27 26 26 27 29 33 38 44 51 59 67 77 87 97 108 119 130 142 153 163 174 183 192 201 208 214 220 224 227 229 229 229 227 224 220 214 208 201 192 183 174 163 153 142 131 119 108 97 87 77 67 59 51 44 38 33 29 27 26 26 27 29 33 38 43 50 58 67 87 141 213 212 76 55 227 0 0 0 0 0 0
0 0 0 0 0 0 0 163 27 95 200 229 217 207 212 218 222 226 228 229 229 228 225 222 217 211 204 196 187 178 167 157 146 135 124 112 101 91 80 71 62 54 46 40 35 31 28 26 26 26 28 31 36 41 48 55 63 73 82 93 103 114 126 137 148 159 169 179 189 197 205 212 218 222 226 228 229 229 228 225 222 217 211 204 196 187 178 168 157 146 135 124 113 102 91 81 71 62 54 47 40 35 31 28 26 26 26 28 31 36 41 47 55 63 75 113 182 229 151 27 152 0 0 0 0 0 0 0
0 0 0 0 0 0 0 229 87 34 139 217 228 218 215 220 224 227 229 229 229 227 223 219 214 207 199 191 182 172 162 151 140 129 117 106 95 85 75 66 57 49 43 37 32 29 27 26 26 27 30 34 39 45 52 60 68 78 88 99 110 121 132 143 154 165 175 185 194 202 209 215 220 225 227 229 229 229 227 223 219 213 207 199 191 182 172 162 151 140 129 117 106 95 85 75 66 57 49 43 37 32 29 27 26 26 27 30 34 39 45 52 60 69 93 149 218 206 69 59 228 0 0 0 0 0 0 0
0 0 0 0 0 0 0 0 193 39 64 171 224 228 221 223 226 228 229 229 228 225 221 216 210 203 195 186 177 166 156 145 134 122 111 100 90 79 70 61 53 46 39 34 30 27 26 26 26 29 32 36 42 49 56 65 74 84 94 105 116 127 138 150 160 171 181 190 198 206 213 218 223 226 229 229 229 228 225 221 216 210 203 195 186 176 166 155 144 133 122 111 100 89 79 69 60 52 45 39 34 30 27 26 26 26 29 32 37 42 49 57 65 80 122 192 228 136 26 165 0 0 0 0 0 0 0 0
0 0 0 0 0 0 0 0 224 130 26 97 191 227 228 225 228 229 229 229 226 223 219 213 206 199 190 181 171 161 150 139 127 116 105 94 84 74 65 56 49 42 36 32 29 26 26 26 27 30 34 39 46 53 61 70 79 90 100 111 122 134 145 156 167 177 186 195 203 210 216 221 225 228 229 229 228 226 223 218 212 206 198 189 180 170 160 149 138 126 115 104 93 83 73 64 55 48 41 36 32 28 26 26 26 28 31 35 40 46 53 62 72 102 164 225 191 52 78 229 0 0 0 0 0 0 0 0
0 0 0 0 0 0 0 0 0 223 76 34 125 203 228 229 229 229 229 228 225 221 216 209 202 194 185 175 165 155 144 132 121 110 99 88 78 69 60 52 45 39 34 30 27 26 26 27 29 32 37 43 50 57 66 75 85 96 107 118 129 140 151 162 172 182 191 200 207 214 219 224 227 229 229 229 227 224 220 215 208 201 193 184 174 164 153 142 131 120 108 98 87 77 67 59 51 44 38 33 29 27 26 26 27 29 33 38 44 51 58 67 88 138 207 221 107 30 193 0 0 0 0 0 0 0 0 0
0 0 0 0 0 0 0 0 0 185 188 43 51 146 209 228 229 229 228 226 223 218 212 205 198 189 180 170 159 148 137 126 115 104 93 83 73 64 55 48 41 36 31 28 26 26 26 28 31 35 40 47 54 62 71 81 91 102 113 124 136 147 158 168 178 188 196 204 211 217 222 226 228 229 229 228 226 222 217 211 204 196 188 178 168 158 147 135 124 113 102 91 81 71 62 54 47 40 35 31 28 26 26 26 28 31 36 41 48 55 64 78 118 185 229 160 32 117 219 0 0 0 0 0 0 0 0 0
0 0 0 0 0 0 0 0 0 0 223 144 28 69 159 211 227 229 227 224 220 215 209 201 193 184 174 164 153 142 131 120 109 98 87 77 67 59 51 44 38 33 29 27 26 26 27 29 33 38 44 51 59 67 77 87 97 108 120 131 142 153 164 174 184 193 201 208 215 220 224 227 229 229 229 227 224 219 214 207 200 191 182 172 162 151 140 129 117 106 95 85 75 66 57 49 43 37 32 29 27 26 26 27 30 34 39 45 52 60 71 102 162 223 199 66 55 223 0 0 0 0 0 0 0 0 0 0
0 0 0 0 0 0 0 0 0 0 0 229 105 26 83 166 210 224 226 222 217 212 205 197 188 179 169 158 147 136 125 113 102 92 81 71 62 54 47 40 35 31 28 26 26 26 28 31 36 41 48 55 64 73 83 93 104 115 126 137 149 159 170 180 189 198 206 212 218 223 226 228 229 229 228 225 221 216 210 203 195 186 176 166 155 144 133 122 111 100 89 79 69 60 52 45 39 34 30 27 26 26 27 29 32 37 43 49 57 66 90 142 209 221 111 27 176 0 0 0 0 0 0 0 0 0 0 0
0 0 0 0 0 0 0 0 0 0 0 156 215 78 28 93 167 207 220 220 214 208 200 192 183 173 163 152 141 130 118 107 96 86 76 66 58 50 43 37 32 29 27 26 26 27 30 34 39 45 52 60 69 78 89 99 110 121 133 144 155 166 176 186 194 203 210 216 221 225 228 229 229 228 226 223 218 212 206 198 189 180 170 160 149 138 126 115 104 93 83 73 64 55 48 41 36 31 28 26 26 26 28 31 35 40 47 54 62 81 126 193 229 152 31 116 223 0 0 0 0 0 0 0 0 0 0 0
0 0 0 0 0 0 0 0 0 0 0 0 192 196 60 31 97 165 201 213 211 204 196 187 177 167 157 146 134 123 112 101 90 80 70 61 53 46 39 34 30 27 26 26 26 29 32 36 42 49 56 65 74 84 95 106 117 128 139 151 161 172 182 191 199 207 214 219 223 227 229 229 229 227 224 220 215 209 201 193 184 174 164 153 142 131 119 108 97 87 77 67 58 50 44 38 33 29 27 26 26 27 30 33 38 44 51 59 74 113 177 228 184 52 67 226 0 0 0 0 0 0 0 0 0 0 0 0
0 0 0 0 0 0 0 0 0 0 0 0 0 214 177 50 34 97 159 193 204 199 191 182 172 161 150 139 128 117 105 95 84 74 65 56 49 42 36 32 29 26 26 26 28 30 34 40 46 53 61 70 80 90 101 112 123 135 146 157 168 178 187 196 204 211 217 222 226 228 229 229 228 226 222 217 211 204 196 188 178 168 157 146 135 124 113 101 91 80 71 62 53 46 40 35 30 28 26 26 26 28 32 36 42 48 56 69 103 163 223 205 81 38 199 0 0 0 0 0 0 0 0 0 0 0 0 0
0 0 0 0 0 0 0 0 0 0 0 0 0 0 224 164 46 34 92 150 182 192 186 176 166 155 144 133 121 110 99 88 78 69 60 52 45 39 34 30 27 26 26 27 29 33 37 43 50 58 67 76 86 97 108 119 130 142 153 163 174 184 193 201 208 215 220 224 227 229 229 229 227 224 219 214 207 199 191 182 172 161 151 139 128 117 106 95 84 74 65 56 49 42 36 32 29 26 26 26 28 30 34 40 46 53 64 95 152 215 218 108 26 161 0 0 0 0 0 0 0 0 0 0 0 0 0 0
0 0 0 0 0 0 0 0 0 0 0 0 0 0 93 228 156 45 32 84 137 168 178 170 160 149 138 126 115 104 93 82 73 63 55 47 41 36 31 28 26 26 26 28 31 35 41 47 55 63 72 82 92 103 114 126 137 148 159 170 180 189 198 206 212 218 223 226 228 229 229 228 225 221 216 210 203 194 185 176 166 155 144 132 121 110 99 88 78 68 60 52 44 38 33 30 27 26 26 27 29 33 38 43 50 61 89 142 208 224 131 27 125 223 0 0 0 0 0 0 0 0 0 0 0 0 0 0
0 0 0 0 0 0 0 0 0 0 0 0 0 0 0 107 229 155 48 29 73 122 152 161 153 142 131 120 108 97 87 77 67 58 50 44 38 33 29 27 26 26 27 30 33 38 44 51 60 68 78 88 99 110 121 132 144 155 166 176 185 194 203 210 216 221 225 228 229 229 228 226 223 218 212 205 198 189 180 170 159 148 137 125 114 103 92 82 72 63 54 47 41 35 31 28 26 26 26 28 31 36 41 48 57 84 136 202 228 149 33 96 229 0 0 0 0 0 0 0 0 0 0 0 0 0 0 0
0 0 0 0 0 0 0 0 0 0 0 0 0 0 0 0 112 229 161 54 27 60 104 133 143 136 124 113 102 91 81 71 62 54 46 40 35 31 28 26 26 26 28 32 36 42 49 56 65 74 84 95 105 117 128 139 150 161 172 182 191 199 207 214 219 224 227 229 229 229 227 224 220 215 208 201 192 183 173 163 152 141 130 118 107 96 86 76 66 57 50 43 37 32 29 27 26 26 27 30 34 39 45 55 81 132 198 229 160 40 76 226 0 0 0 0 0 0 0 0 0 0 0 0 0 0 0 0
0 0 0 0 0 0 0 0 0 0 0 0 0 0 0 0 0 110 228 172 66 26 46 85 113 124 118 106 96 85 75 66 57 49 42 37 32 29 26 26 26 27 30 34 39 46 53 61 70 80 90 101 112 123 135 146 157 168 178 187 196 204 211 217 222 226 228 229 229 228 225 222 217 211 204 196 187 177 167 156 145 134 123 111 100 90 79 70 61 52 45 39 34 30 27 26 26 27 29 32 37 43 53 80 130 196 229 166 46 64 218 0 0 0 0 0 0 0 0 0 0 0 0 0 0 0 0 0
0 0 0 0 0 0 0 0 0 0 0 0 0 0 0 0 0 0 100 224 187 83 29 35 65 92 104 100 89 79 69 60 52 45 39 34 30 27 26 26 27 29 33 37 43 50 58 67 76 86 97 108 119 130 142 153 164 174 184 193 201 209 215 220 224 227 229 229 229 227 223 219 213 206 199 190 181 171 160 149 138 127 116 104 93 83 73 64 55 48 41 36 31 28 26 26 26 28 31 35 41 52 80 131 197 229 168 48 59 212 0 0 0 0 0 0 0 0 0 0 0 0 0 0 0 0 0 0
0 0 0 0 0 0 0 0 0 0 0 0 0 0 0 0 0 0 0 83 214 205 108 39 27 47 70 83 83 73 64 55 48 41 36 31 28 26 26 26 28 31 35 41 47 55 63 72 82 93 103 115 126 137 149 160 170 180 190 198 206 213 218 223 226 229 229 229 228 225 221 215 209 202 193 184 175 164 153 142 131 120 108 97 87 77 67 58 50 43 38 33 29 27 26 26 27 30 34 39 52 82 135 200 229 164 47 58 210 0 0 0 0 0 0 0 0 0 0 0 0 0 0 0 0 0 0 0
0 0 0 0 0 0 0 0 0 0 0 0 0 0 0 0 0 0 0 0 62 196 221 139 58 27 32 50 63 66 59 51 44 38 33 29 27 26 26 27 30 33 38 45 52 60 69 78 89 99 110 122 133 144 155 166 176 186 195 203 210 216 221 225 228 229 229 228 226 222 217 212 205 197 188 178 168 158 146 135 124 112 101 91 80 70 61 53 46 40 34 30 27 26 26 26 29 32 38 53 86 143 206 227 155 42 63 212 0 0 0 0 0 0 0 0 0 0 0 0 0 0 0 0 0 0 0 0
0 0 0 0 0 0 0 0 0 0 0 0 0 0 0 0 0 0 0 0 0 40 166 229 174 89 38 26 34 45 50 46 40 35 31 28 26 26 26 28 32 36 42 49 57 65 74 85 95 106 117 129 140 151 162 173 183 192 200 208 214 220 224 227 229 229 229 227 224 219 214 207 200 191 182 172 161 151 139 128 117 105 94 84 74 65 56 48 42 36 32 28 26 26 26 28 31 37 56 94 153 214 223 140 35 74 218 0 0 0 0 0 0 0 0 0 0 0 0 0 0 0 0 0 0 0 0 0
0 0 0 0 0 0 0 0 0 0 0 0 0 0 0 0 0 0 0 0 0 0 26 124 222 208 130 63 31 26 31 36 36 32 29 26 26 26 28 30 34 40 46 53 62 71 81 91 102 113 124 136 147 158 169 179 188 197 205 212 218 223 226 228 229 229 228 225 221 216 210 203 194 185 176 165 154 143 132 121 109 98 88 77 68 59 51 44 38 33 29 27 26 26 27 30 39 62 106 168 222 214 119 28 93 226 0 0 0 0 0 0 0 0 0 0 0 0 0 0 0 0 0 0 0 0 0 0
0 0 0 0 0 0 0 0 0 0 0 0 0 0 0 0 0 0 0 0 0 0 0 32 75 192 228 177 104 53 30 26 27 28 27 26 26 27 29 33 38 44 51 58 67 77 87 98 109 120 132 143 154 165 175 185 194 202 209 216 221 225 228 229 229 228 226 223 218 212 205 197 189 179 169 158 147 136 125 113 102 91 81 71 62 54 46 40 35 30 28 26 26 26 30 43 72 122 186 228 198 92 26 122 229 0 0 0 0 0 0 0 0 0 0 0 0 0 0 0 0 0 0 0 0 0 0 0
0 0 0 0 0 0 0 0 0 0 0 0 0 0 0 0 0 0 0 0 0 0 0 0 0 36 139 222 216 156 94 53 34 27 26 26 26 28 31 36 41 48 55 64 73 83 94 105 116 127 139 150 161 171 181 191 199 207 214 219 224 227 229 229 229 227 224 220 214 208 200 192 183 173 162 151 140 129 117 106 95 84 74 65 56 49 42 36 32 28 26 26 26 32 50 87 145 206 228 170 62 34 158 0 0 0 0 0 0 0 0 0 0 0 0 0 0 0 0 0 0 0 0 0 0 0 0 0
0 0 0 0 0 0 0 0 0 0 0 0 0 0 0 0 0 0 0 0 0 0 0 0 0 0 28 74 180 229 206 150 97 61 42 33 30 31 34 39 45 52 61 70 79 90 101 112 123 135 146 157 168 178 187 196 204 211 217 222 226 228 229 229 228 225 221 216 210 203 195 186 176 166 155 144 133 121 110 99 88 78 68 59 51 44 38 33 29 27 26 27 37 64 111 173 223 216 131 35 61 198 0 0 0 0 0 0 0 0 0 0 0 0 0 0 0 0 0 0 0 0 0 0 0 0 0 0
0 0 0 0 0 0 0 0 0 0 0 0 0 0 0 0 0 0 0 0 0 0 0 0 0 0 0 71 29 108 198 229 205 156 110 77 57 47 43 44 50 58 66 76 86 97 108 119 130 142 153 164 174 184 193 202 209 215 221 225 227 229 229 229 226 223 218 212 206 198 189 180 170 159 148 137 125 114 103 92 81 71 62 54 46 40 35 31 27 26 30 49 86 143 203 229 184 83 26 110 226 0 0 0 0 0 0 0 0 0 0 0 0 0 0 0 0 0 0 0 0 0 0 0 0 0 0 0
0 0 0 0 0 0 0 0 0 0 0 0 0 0 0 0 0 0 0 0 0 0 0 0 0 0 0 0 0 42 40 124 202 229 211 173 133 102 82 70 65 66 72 82 93 104 115 126 138 149 160 171 181 190 199 206 213 219 223 227 229 229 229 227 224 220 215 208 201 192 183 173 163 152 140 129 118 106 95 85 75 65 57 49 42 36 30 26 27 40 71 121 182 226 214 132 40 48 173 0 0 0 0 0 0 0 0 0 0 0 0 0 0 0 0 0 0 0 0 0 0 0 0 0 0 0 0 0
0 0 0 0 0 0 0 0 0 0 0 0 0 0 0 0 0 0 0 0 0 0 0 0 0 0 0 0 0 0 124 33 45 123 195 228 222 196 164 136 116 103 97 96 101 111 122 134 145 156 167 177 187 196 204 211 217 222 226 228 229 229 228 225 222 217 210 203 195 186 177 166 155 144 133 121 110 99 88 78 68 59 51 43 34 27 26 35 62 108 167 217 225 167 69 27 110 223 0 0 0 0 0 0 0 0 0 0 0 0 0 0 0 0 0 0 0 0 0 0 0 0 0 0 0 0 0 0
0 0 0 0 0 0 0 0 0 0 0 0 0 0 0 0 0 0 0 0 0 0 0 0 0 0 0 0 0 0 0 0 114 33 40 105 175 218 229 219 198 177 158 145 137 135 137 143 152 163 174 184 193 201 209 215 220 224 227 229 229 229 226 223 218 213 206 198 189 180 170 159 148 137 125 114 103 92 81 71 61 49 37 28 26 34 60 103 160 212 228 185 94 27 69 190 0 0 0 0 0 0 0 0 0 0 0 0 0 0 0 0 0 0 0 0 0 0 0 0 0 0 0 0 0 0 0 0
0 0 0 0 0 0 0 0 0 0 0 0 0 0 0 0 0 0 0 0 0 0 0 0 0 0 0 0 0 0 0 0 0 0 125 42 29 74 138 191 221 229 225 214 201 190 183 178 178 180 184 191 198 206 213 219 223 227 229 229 229 227 224 220 215 208 201 192 183 173 163 152 140 129 118 106 94 80 65 51 37 28 26 37 64 109 164 213 229 190 105 33 50 160 0 0 0 0 0 0 0 0 0 0 0 0 0 0 0 0 0 0 0 0 0 0 0 0 0 0 0 0 0 0 0 0 0 0
0 0 0 0 0 0 0 0 0 0 0 0 0 0 0 0 0 0 0 0 0 0 0 0 0 0 0 0 0 0 0 0 0 0 0 0 155 68 27 40 86 139 182 210 225 229 228 225 221 218 216 215 216 218 221 224 226 228 229 229 228 225 222 217 210 203 195 186 176 166 154 141 127 112 96 78 61 45 32 26 29 46 78 126 178 220 227 183 102 33 45 145 0 0 0 0 0 0 0 0 0 0 0 0 0 0 0 0 0 0 0 0 0 0 0 0 0 0 0 0 0 0 0 0 0 0 0 0
0 0 0 0 0 0 0 0 0 0 0 0 0 0 0 0 0 0 0 0 0 0 0 0 0 0 0 0 0 0 0 0 0 0 0 0 0 0 198 121 54 26 36 70 110 148 177 198 212 220 225 227 228 229 229 228 228 227 225 223 219 215 209 202 194 185 174 161 147 132 116 98 80 62 46 33 26 28 41 67 108 156 202 228 217 162 82 28 52 150 0 0 0 0 0 0 0 0 0 0 0 0 0 0 0 0 0 0 0 0 0 0 0 0 0 0 0 0 0 0 0 0 0 0 0 0 0 0
0 0 0 0 0 0 0 0 0 0 0 0 0 0 0 0 0 0 0 0 0 0 0 0 0 0 0 0 0 0 0 0 0 0 0 0 0 0 0 0 229 192 126 67 33 26 38 61 87 111 133 150 163 172 178 182 183 183 181 177 172 165 157 147 135 123 108 94 78 63 48 36 28 26 31 47 74 112 156 198 225 225 188 120 52 26 75 173 0 0 0 0 0 0 0 0 0 0 0 0 0 0 0 0 0 0 0 0 0 0 0 0 0 0 0 0 0 0 0 0 0 0 0 0 0 0 0 0
0 0 0 0 0 0 0 0 0 0 0 0 0 0 0 0 0 0 0 0 0 0 0 0 0 0 0 0 0 0 0 0 0 0 0 0 0 0 0 0 0 0 0 229 212 167 116 72 44 29 26 29 37 46 55 62 67 70 71 71 68 63 58 51 44 37 31 27 26 29 37 53 76 107 143 180 212 229 222 186 127 63 27 47 124 0 0 0 0 0 0 0 0 0 0 0 0 0 0 0 0 0 0 0 0 0 0 0 0 0 0 0 0 0 0 0 0 0 0 0 0 0 0 0 0 0 0 0
0 0 0 0 0 0 0 0 0 0 0 0 0 0 0 0 0 0 0 0 0 0 0 0 0 0 0 0 0 0 0 0 0 0 0 0 0 0 0 0 0 0 0 0 0 0 210 229 222 197 165 133 105 83 67 55 47 43 40 39 39 41 45 50 58 69 83 102 123 148 175 200 220 229 223 198 155 100 49 26 47 114 0 0 0 0 0 0 0 0 0 0 0 0 0 0 0 0 0 0 0 0 0 0 0 0 0 0 0 0 0 0 0 0 0 0 0 0 0 0 0 0 0 0 0 0 0 0
0 0 0 0 0 0 0 0 0 0 0 0 0 0 0 0 0 0 0 0 0 0 0 0 0 0 0 0 0 0 0 0 0 0 0 0 0 0 0 0 0 0 0 0 0 0 0 0 0 0 168 201 220 229 229 225 218 212 207 203 202 204 207 212 218 224 228 229 225 214 193 163 124 82 46 26 36 78 0 0 0 0 0 0 0 0 0 0 0 0 0 0 0 0 0 0 0 0 0 0 0 0 0 0 0 0 0 0 0 0 0 0 0 0 0 0 0 0 0 0 0 0 0 0 0 0 0 0
0 0 0 0 0 0 0 0 0 0 0 0 0 0 0 0 0 0 0 0 0 0 0 0 0 0 0 0 0 0 0 0 0 0 0 0 0 0 0 0 0 0 0 0 0 0 0 0 0 0 0 0 0 0 0 0 93 109 121 129 133 133 129 121 110 95 77 59 41 29 26 37 0 0 0 0 0 0 0 0 0 0 0 0 0 0 0 0 0 0 0 0 0 0 0 0 0 0 0 0 0 0 0 0 0 0 0 0 0 0 0 0 0 0 0 0 0 0 0 0 0 0 0 0 0 0 0 0
